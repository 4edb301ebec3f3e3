// Finds the least number in any part of a list, a vector at a time.
part proofs/minima

const block = 16

// The list is followed by the least item of each of its whole blocks, then by the least of each
// block of those, and so on. That takes a fifteenth more room than the list does.
pub type Minima<T: Ordered + Plain> {
  levels: List<T>,
  size: Size,
  pub readonly greatest: T,
  layout: ProofOnly<List<Level>>,
}
  claim is_layout(@layout, @size) and @layout[@layout.size - 1].count <= block
  claim has_minima(@levels, @layout, @greatest)

pub spec fn Minima.items<T: Ordered + Plain>(self) -> [T] { @levels[..@size] }

pub simd fn Minima.new<T: Ordered + Plain>(take items: List<T>, greatest: T) -> Minima<T> {
  proved require items.all(item => item <= greatest)
  claim result.items() == old items and result.greatest == greatest

  size = items.size
  spec var layout: List<Level> = [Level { start: 0, count: size }]
  var start = 0, count = size
  while count > block {
    invariant is_layout(layout, size) and layout.last() == Level { start, count }
    invariant has_minima(items, layout, greatest)

    spec below = items
    for index in 0..count / block {
      invariant items.size == start + count + index and below.is_prefix_of(items)
      invariant sums_up(items, Level { start, count }, index)

      part = items[start + index * block..][..block]
      var least = greatest
      for lane in 0..block {
        invariant every at in 0..lane { least <= part[at] }
        invariant if lane == 0 {
          least == greatest
        } else {
          any at in 0..lane { least == part[at] }
        }

        least = min(least, part[lane])
      }

      items.push(least)
    }

    start += count
    count /= block
    spec layout = layout + [Level { start, count }]
  }

  items.grow_by(block, greatest)  // So a whole block can be read from anywhere.
  Minima { levels: items, size, greatest, layout: proof_only(layout) }
}

// Returns the least of the items in `first..=last`.
pub inline fn Minima.least<T: Ordered + Plain>(self, first: Int, last: Int) -> T {
  require 0 <= first <= last < @size
  claim every at in first..=last { result <= @items()[at] }
  claim any at in first..=last { result == @items()[at] }

  // The proof follows the least item up through the levels, until it's in the row.
  spec var place = place_of_least(@levels, first, last), depth = 0
  spec answer = @levels[place]
  var row = [@greatest; block], start: Size = 0, count = @size
  var from: Size = first, to: Size = last + 1
  while to - from > block {
    invariant @layout.get(depth) == Level { start, count } and from <= to <= count
    invariant every lane in 0..block { answer <= row[lane] }
    invariant every at in start + from..start + to { answer <= @levels[at] }
    invariant row.has(answer) or (from <= place < to and @levels[start + place] == answer)

    // These cover the blocks at both ends, and the next level has the blocks in between.
    head = @levels[start + from..start + from + block]
    tail = @levels[start + to - block..start + to]
    for lane in 0..block { row[lane] = min(row[lane], min(head[lane], tail[lane])) }
    from = from / block + 1
    to = (to - 1) / block
    start += count
    count /= block
    spec place = place / block
    spec depth += 1
  }

  rest = @levels[start + from..start + from + block]
  left = u16(to - from)
  for lane in 0..block {
    row[lane] = min(row[lane], if u16(lane) < left { rest[lane] } else { @greatest })
  }

  var least = @greatest
  for lane in 0..block { least = min(least, row[lane]) }
  least
}
