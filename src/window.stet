// Where the hunt goes when its window is used up. The user's good and bad builds aren't results, so
// a range that reaches past the window still needs an answer on that side. If the user is right,
// the nearest build gives it, so that *edge* is tested before any that's further out.
import ./evidence { Evidence }
import ./series { Series }

// Returns the edges that could still narrow the range, whether or not they're being tested.
pub fn open_edges(series: Series, evidence: Evidence) -> List<Int> {
  (range, window) = (evidence.range(), evidence.policy.window)
  var edges = List<Int>()
  for (start, end) in [(window.low, range.low + 1), (window.high, range.high - 1)] {
    if not range.has(start) { continue }
    edge = nearest_to_test(series, start, end) else continue
    at = evidence.unusable.partition_point(build => build < edge)
    if evidence.unusable.get(at) != edge { edges.push(edge) }
  }

  edges
}

// Says whether the range has a build that isn't one to skip, further out than this edge.
pub fn has_more_beyond(series: Series, evidence: Evidence, edge: Int) -> Bool {
  if edge <= evidence.policy.window.low {
    series.can_test_any(evidence.last_pass + 1, edge - 1)
  } else {
    series.can_test_any(edge + 1, evidence.first_failure - 1)
  }
}

// Returns the first build that isn't one to skip, going up or down from `start` as far as `end`.
fn nearest_to_test(series: Series, start: Int, end: Int) -> Int? {
  var near = start, far = end
  while near != far {
    middle = near + (far - near) / 2
    if series.can_test_any(min(near, middle), max(near, middle)) {
      far = middle
    } else {
      near = middle + (far - near).sign()
    }
  }

  if series.cost(near) is none { none } else { near }
}
