// Finds the least number in any part of a list, a vector at a time.

const block = 16

// The list is followed by the least item of each of its whole blocks, then by the least of each
// block of those, and so on. That takes a fifteenth more room than the list does.
pub type Minima<T> { levels: List<T>, size: Size, greatest: T }

// No item may be above `greatest`.
pub simd fn Minima.new<T: Ordered + Plain>(take items: List<T>, greatest: T) -> Minima<T> {
  size = items.size
  var start = 0, count = size
  while count > block {
    for index in 0..count / block {
      part = items[start + index * block..][..block]
      var least = greatest
      for lane in 0..block { least = min(least, part[lane]) }
      items.push(least)
    }

    start += count
    count /= block
  }

  items.grow_by(block, greatest)  // So a whole block can be read from anywhere.
  Minima { levels: items, size, greatest }
}

// Returns the least of the items in `first..=last`.
pub inline fn Minima.least<T: Ordered + Plain>(self, first: Int, last: Int) -> T {
  require 0 <= first <= last < @size

  var row = [@greatest; block], start: Size = 0, count = @size
  var from: Size = first, to: Size = last + 1
  while to - from > block {
    // These cover the blocks at both ends, and the next level has the blocks in between.
    head = @levels[start + from..start + from + block]
    tail = @levels[start + to - block..start + to]
    for lane in 0..block { row[lane] = min(row[lane], min(head[lane], tail[lane])) }
    from = from / block + 1
    to = (to - 1) / block
    start += count
    count /= block
  }

  rest = @levels[start + from..start + from + block]
  left = u16(to - from)
  for lane in 0..block {
    row[lane] = min(row[lane], if u16(lane) < left { rest[lane] } else { @greatest })
  }

  var least = @greatest
  for lane in 0..block { least = min(least, row[lane]) }
  least
}
