// What the levels of a Minima hold.
part of minima

// Where a level is, in the list of them all.
spec data Level { start: Int, count: Int }

// The first level is the items, and each other has a place for every whole block of the one before.
spec fn is_layout(layout: [Level], size: Int) -> Bool {
  layout.first() == Level { start: 0, count: size } and every depth in 1..layout.size {
    below = layout[depth - 1]
    layout[depth] == Level { start: below.start + below.count, count: below.count / block }
  }
}

spec fn has_minima<T: Ordered + Plain>(levels: [T], layout: [Level], greatest: T) -> Bool {
  levels.all(item => item <= greatest)
    and layout.all(level => 0 <= level.start <= level.start + level.count <= levels.size)
    and every depth in 0..layout.size - 1 {
      sums_up(levels, layout[depth], layout[depth].count / block)
    }
}

// A level is followed by the least item of each of its first blocks.
spec fn sums_up<T: Ordered + Plain>(levels: [T], level: Level, blocks: Int) -> Bool {
  every index in 0..blocks {
    is_least_of_block(levels, level.start + level.count + index, level.start + index * block)
  }
}

spec fn is_least_of_block<T: Ordered + Plain>(levels: [T], place: Int, from: Int) -> Bool {
  0 <= from
    and from + block <= place < levels.size
    and (every at in from..from + block { levels[place] <= levels[at] })
    and any at in from..from + block { levels[place] == levels[at] }
}

spec fn place_of_least<T: Ordered + Plain>(items: [T], first: Int, last: Int) -> Int {
  require 0 <= first <= last < items.size
  decreases last - first
  claim first <= result <= last and every at in first..=last { items[result] <= items[at] }

  if first == last { return last }
  earlier = place_of_least(items, first, last - 1)
  if items[earlier] <= items[last] { earlier } else { last }
}
