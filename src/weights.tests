test "totals stay exact over many blocks, whenever a large weight comes" {
  var weights = List.filled(200, each(0, 7, 1023, 1024))
  weights[each(0, 63, 64, 199)] = each(1023, 1024, 1 << 56)

  var totals = Totals(0), sum: i128 = 0
  for weight in weights { totals.push(weight) }
  for index, weight in weights {
    sum += weight
    expect totals.through(index) == sum
  }
}
