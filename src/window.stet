// Where the hunt goes when its window is used up. The user's good and bad builds aren't results, so
// a range that reaches past the window still needs an answer on that side. If the user is right,
// the nearest usable build gives it, and one that's further out may belong to another breakage. So
// the nearest that isn't one to skip, the *edge*, is tested first, and the rest go in order.
import ./evidence { Bounds, Evidence }
import ./series { Series }

// The builds from one that the user named outward, by a `step` of 1 or -1.
data Side { start: Int, step: Int }

fn sides_of(window: Bounds) -> [Side; 2] {
  [Side { start: window.low, step: -1 }, Side { start: window.high, step: 1 }]
}

// How far the hunt has got along a side. The builds before `next` are to skip, unusable or in
// `reached`, which has the nearest first. So a long unusable run is only looked through once.
type Walk { side: Side, next: Int, reached: List<Int> = [] }

pub type Outside { walks: List<Walk> }

pub fn Outside.new(window: Bounds) -> Outside {
  Outside { walks: sides_of(window).map(side => Walk { side, next: side.start }) }
}

// Returns up to `count` builds that nobody is testing. The edges come first, and then the nearest
// builds beyond an edge that has proved unusable.
pub fn Outside.choose(
  edit self,
  series: Series,
  evidence: Evidence,
  running: [Int],
  count: Int,
) -> List<Int> {
  var by_distance = List<(Int, Int)>()
  for edit walk in @walks {
    side = walk.side
    if not evidence.range().has(side.start) { continue }
    if side.open_edge(series, evidence) is some(edge) {
      if not running.has(edge) { by_distance.push((0, edge)) }
    } else {
      for build in walk.nearest_free(series, evidence, running, count) {
        by_distance.push(((build - side.start).abs(), build))
      }
    }
  }

  by_distance.sorted().first_items(count).map(((_, build)) => build)
}

// Returns an edge that has yet to answer, if the range has builds to try beyond it.
pub fn edge_with_more_beyond(series: Series, evidence: Evidence) -> Int? {
  for side in sides_of(evidence.policy.window) {
    edge = side.open_edge(series, evidence) else continue
    if side.nearest_to_test(series, evidence.range(), edge + side.step) is not none { return edge }
  }

  none
}

// Returns the edge if it could still narrow the range, whether or not it's being tested.
fn Side.open_edge(self, series: Series, evidence: Evidence) -> Int? {
  edge = try @nearest_to_test(series, evidence.range(), @start)
  if evidence.is_unusable(edge) { none } else { edge }
}

// Returns the nearest builds that could narrow the range and that nobody is testing. There are at
// least `count`, unless there are no more.
fn Walk.nearest_free(
  edit self,
  series: Series,
  evidence: Evidence,
  running: [Int],
  count: Int,
) -> List<Int> {
  range = evidence.range()
  @reached.retain(build => not evidence.is_unusable(build))
  var free = @reached.filter(build => range.has(build) and not running.has(build))
  while free.size < count and @side.nearest_to_test(series, range, @next) is some(build) {
    @next = build + @side.step
    if evidence.is_unusable(build) { continue }
    @reached.push(build)
    if not running.has(build) { free.push(build) }
  }

  free
}

// Returns the first build that isn't one to skip, going outward from `from` within the range.
fn Side.nearest_to_test(self, series: Series, range: Bounds, from: Int) -> Int? {
  if not range.has(from) { return none }

  var near = from, far = if @step < 0 { range.low + 1 } else { range.high - 1 }
  while series.cost(near) is none {
    if near == far { return none }
    middle = near + (far - near) / 2
    if series.can_test_any(min(near, middle), max(near, middle)) {
      far = middle
    } else {
      near = middle + @step
    }
  }

  near
}
