test "costs stay exact as they outgrow each width" {
  odd_one: Cost =
    each(65_534s, 65_535s, 1500ms, 4_294_967_294ms, 4_294_967_295ms, 1us, (1 << 60) * 1us)

  given: List<Cost?> = [90s, none, odd_one, none, 7s]
  var list = CostList(0)
  for cost in given { list.push(cost) }
  costs = Costs(list)
  expect List.filled_by(given.size, index => costs.lowest(index, index)) == given
  expect costs.lowest(0, 3) == min(odd_one, 90s)
}
