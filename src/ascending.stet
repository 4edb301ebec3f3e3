// Builds in ascending order. A hunt may find a long run of them from either end, so there's room at
// both, and adding one only moves those on its shorter side.

spec fn are_ascending(builds: [Int]) -> Bool {
  every later in 0..builds.size {
    every at in 0..later { builds[at] <= builds[later] }
  }
}

pub type Ascending { slots: List<Int> = [], room: Size = 0 }  // The first `room` slots are free.
  claim @room <= @slots.size and are_ascending(@slots[@room..])

pub fn Ascending.new() -> Ascending {
  claim result.builds() == []

  Ascending {}
}

pub fn Ascending.builds(self) -> [Int] {
  claim are_ascending(result)

  @slots[@room..]
}

pub fn Ascending.has(self, build: Int) -> Bool {
  claim result == @builds().has(build)

  @builds().get(count_before(@builds(), build)) == build
}

pub fn Ascending.last_before(self, limit: Int) -> Int? {
  claim if result is some(last) { last < limit and @builds().has(last) }
  claim every build in @builds() { build >= limit or (result is some(last) and build <= last) }

  @builds().get(count_before(@builds(), limit) - 1)
}

pub fn Ascending.first_after(self, limit: Int) -> Int? { @after(limit).first() }

// Returns the builds after `low` and before `high`.
pub fn Ascending.between(self, low: Int, high: Int) -> [Int] {
  claim are_ascending(result)
  claim every build: Int {
    result.has(build) == (@builds().has(build) and low < build < high)
  }

  later = @after(low)
  later[..count_before(later, high)]
}

fn Ascending.after(self, limit: Int) -> [Int] {
  @builds()[@builds().partition_point(build => build <= limit)..]
}

// A hunt that walks along a run mostly asks about its ends, so those need no search.
fn count_before(builds: [Int], limit: Int) -> Size {
  if builds.is_empty() or limit <= builds[0] { return 0 }
  if builds[builds.size - 1] < limit { return builds.size }
  builds.partition_point(build => build < limit)
}

pub fn Ascending.add(edit self, build: Int) {
  claim is_permutation(@builds(), old @builds() + [build])

  (at, size) = (count_before(@builds(), build), @builds().size)
  if 2 * at >= size {
    @slots.insert(@room + at, build)
    return
  }

  if @room == 0 {
    @slots = List.filled(size, 0) + @slots
    @room = size
  }

  @room -= 1
  @slots.copy_items(@room + 1, @room, at)
  @slots[@room + at] = build
}

pub fn Ascending.remove(edit self, build: Int) {
  claim every other: Int {
    @builds().has(other) == (old @builds().has(other) and other != build)
  }

  @slots.remove_range(@room + count_before(@builds(), build), @slots.size - @after(build).size)
}
