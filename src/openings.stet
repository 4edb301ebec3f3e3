// The parts of the range that are left to try, once some builds have turned out to be unusable.
//
// Unusable builds come in runs, as when nothing compiled for a week. So a build near one is likely
// to be unusable too, and a build between two is likelier still.
import ./evidence { Evidence }
import ./series { Series }

// An unusable build's *reach* is the distance at which it's taken to spoil half of the builds. At
// an end of the range, it's this share of the opening's width. Between two unusable builds it's
// this share of the whole range for each such opening, since each makes one solid run more likely.
// The share was tuned on random series, and isn't critical.
const reach_share = 0.125

// The untried builds in `first..=last`. Each side is an unusable build or an end of the range.
pub type Opening {
  pub readonly first: Int,
  pub readonly last: Int,
  is_after_unusable: Bool,
  is_before_unusable: Bool,
  reach: F64,
}

// Returns at most `limit` openings, each with a build that can be tested. If there are more, it
// keeps those at the ends of the range, and then the widest.
pub simd fn most_promising(series: Series, evidence: Evidence, limit: Int) -> List<Opening> {
  require limit >= 1

  var kept = List<Opening>(), previous = evidence.last_pass
  from = evidence.unusable.partition_point(build => build <= evidence.last_pass)
  to = evidence.unusable.partition_point(build => build < evidence.first_failure)
  inner_width = F64(evidence.first_failure - evidence.last_pass) * F64(to - from - 1)
  for at in from..=to {
    next = if at < to { evidence.unusable[at] } else { evidence.first_failure }
    (first, last) = (previous + 1, next - 1)
    previous = next
    if first > last { continue }

    width = if from < at < to { inner_width } else { F64(last - first + 1) }
    opening = Opening {
      first,
      last,
      is_after_unusable: at > from,
      is_before_unusable: at < to,
      reach: width * reach_share,
    }

    if kept.size == limit and kept[limit - 1].rank() >= opening.rank() { continue }
    if series.lowest_cost(first, last) is none { continue }
    kept.insert(kept.partition_point(other => other.rank() >= opening.rank()), opening)
    kept.truncate(limit)
  }

  kept
}

fn Opening.rank(self) -> Int {
  if @is_after_unusable and @is_before_unusable { @last - @first } else { Int.max_value() }
}

// Returns an upper bound on the chance that a build in `first..=last` is usable. For a single
// build, it's the estimate itself.
pub fn Opening.best_chance(self, first: Int, last: Int) -> F64 {
  require @first <= first <= last <= @last

  var chance = 1.0
  if @is_after_unusable { chance *= @chance_at(last - @first + 1) }
  if @is_before_unusable { chance *= @chance_at(@last - first + 1) }
  chance
}

fn Opening.chance_at(self, distance: Int) -> F64 { F64(distance) / (F64(distance) + @reach) }

// Returns `best_chance` as a fraction, which differs only in its rounding and takes no division.
pub inline fn Opening.best_odds(self, first: Int, last: Int) -> (F64, F64) {
  var chances = 1.0, out_of = 1.0
  if @is_after_unusable {
    chances = F64(last - @first + 1)
    out_of = chances + @reach
  }

  if @is_before_unusable {
    chances *= F64(@last - first + 1)
    out_of *= F64(@last - first + 1) + @reach
  }

  (chances, out_of)
}
