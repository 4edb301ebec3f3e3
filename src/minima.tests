import random

test "every part of a list has the least item that a scan finds" (seed: u32) {
  var rng = random.new(seed)
  size = each(1, 16, 17, 32, 255, 273, 4500)
  items = List.filled_by(size, _ => u16(rng.below(65_536)))
  minima = Minima(items, u16.max_value())
  for _ in 0..4 {
    first = rng.below(min(size, 40))
    var least = items[first]
    for last in first..size {
      least = min(least, items[last])
      expect minima.least(first, last) == least
    }
  }
}
