test "builds are kept in order, whichever way they come" (builds: List<Int>) {
  var kept = Ascending()
  for build in each(builds, builds.sorted(), builds.sorted().reversed()) { kept.add(build) }
  expect kept.builds() == builds.sorted()
}
