test "builds are kept in order, whichever way they come" (builds: List<Int>) {
  var kept = Ascending()
  for build in each(builds, builds.sorted(), builds.sorted().reversed()) { kept.add(build) }
  expect kept.builds() == builds.sorted()
}

type Build = Int where 0 <= it <= 9
type Step = add(Build) | remove(Build)

test "builds are added, removed and found as in a plain list" (
  steps: List<Step>,
  low: Build,
  high: Build,
) {
  var kept = Ascending(), plain = List<Int>()
  for step in steps {
    match step {
      :add(build) => {
        kept.add(build)
        plain.push(build)
      }
      :remove(build) => {
        kept.remove(build)
        plain.retain(other => other != build)
      }
    }

    expect kept.builds() == plain.sorted() and kept.has(low) == plain.has(low)
    expect kept.last_before(high) == plain.filter(build => build < high).max()
    expect kept.first_after(low) == plain.filter(build => build > low).min()
    expect kept.between(low, high) == plain.filter(build => low < build < high).sorted()
  }
}
