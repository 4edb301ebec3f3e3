// Builds in ascending order. A hunt may find a long run of them from either end, so there's room at
// both, and adding one only moves those on its shorter side.

pub spec fn are_ascending(builds: [Int]) -> Bool {
  every later in 0..builds.size {
    every at in 0..later { builds[at] <= builds[later] }
  }
}

pub type Ascending { slots: List<Int> = [], room: Size = 0 }  // The first `room` slots are free.
  claim @room <= @slots.size and are_ascending(@slots[@room..])

pub fn Ascending.new() -> Ascending {
  claim result.builds() == []

  Ascending {}
}

pub fn Ascending.builds(self) -> [Int] {
  claim are_ascending(result)

  @slots[@room..]
}

pub fn Ascending.add(edit self, build: Int) {
  claim is_permutation(@builds(), old @builds() + [build])

  (at, size) = (@builds().partition_point(other => other < build), @builds().size)
  if 2 * at >= size {
    @slots.insert(@room + at, build)
    return
  }

  if @room == 0 {
    @slots = List.filled(size, 0) + @slots
    @room = size
  }

  @room -= 1
  @slots.copy_items(@room + 1, @room, at)
  @slots[@room + at] = build
}
