type Few = Int where 0 <= it <= 4

// A stretch that comes `gap` numbers after the one before. A cost of 0 stands for no cost.
data Sketch { gap: Few, extra_builds: Few, seconds: Few, weight: Few }
data PlainBuild { number: Int, cost: Cost?, weight: Int }

test "every query agrees with a plain list of builds" (head: Sketch, tail: List<Sketch>) {
  var draft = Draft(0), builds = List<PlainBuild>(), next_number = 0
  for sketch in [head] + tail {
    first_number = next_number + sketch.gap
    last_number = first_number + sketch.extra_builds
    cost = Cost.of(sketch.seconds * 1s)
    draft.add(Stretch { first_number, last_number, cost, weight: sketch.weight })
    for number in first_number..=last_number {
      builds.push(PlainBuild { number, cost, weight: sketch.weight })
    }

    next_number = last_number + 1
  }

  series = Series(draft)
  expect series.size == builds.size
  for last, build in builds {
    expect series.number(last) == build.number and series.cost(last) == build.cost
    for number in build.number - 5..=build.number + 5 {
      expect series.find(number) == builds.find_where(other => other.number == number)
    }

    expect series.weight_through(last) == builds[..last + 1].sum(each_build => each_build.weight)

    var lowest: Cost? = none
    for first in reverse 0..=last {
      if builds[first].cost is some(cost) { lowest = min(cost, lowest else cost) }
      expect series.lowest_cost(first, last) == lowest
    }
  }
}

test "a huge stretch takes no memory, and its weight doesn't overflow" {
  last_number = (1 << 56) - 1
  var draft = Draft(0)
  draft.add(Stretch { first_number: 0, last_number, cost: 1s, weight: 1 << 56 })
  series = Series(draft)
  expect series.number(last_number) == last_number and series.find(last_number) == last_number
  expect series.find(Int.min_value()) is none and series.find(Int.max_value()) is none
  expect series.weight_through(last_number) == i128(1 << 56) * (1 << 56)
}
