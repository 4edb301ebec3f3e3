// Chooses the builds to test next.
//
// Trials *cut* the suspects into gaps. The planner first pencils in new cuts at even shares of the
// suspicion, around the trials that are running. Then it lifts each new cut in turn, and puts it
// down on the testable build where it's worth most, given all the others.
import ./evidence { Bounds, Evidence }
import ./openings { Openings }
import ./search { Search, Site }
import ./series { Series }
import ./suspicion { Mark }

// The search looks in one opening for each worker, so that all can be kept busy, and this many
// more.
const spare_openings = 8

// How many parts a gap is to be cut into, and what one more would gain.
data Share { parts: Int, gain: F64 }

// Only `openings` lasts from one choice to the next. The lists are kept just for their memory.
pub type Planner {
  openings: Openings = Openings(),
  cuts: List<Mark> = [],  // In order. The first and last are the bounds of the search.
  shares: List<Share> = [],
}

pub fn Planner.new() -> Planner { Planner {} }

// Call this each time that the evidence has recorded a build as unusable.
pub fn Planner.note_unusable(edit self, series: Series, evidence: Evidence, build: Int) {
  @openings.note_unusable(series, evidence, build)
}

// Returns up to `count` builds within `bounds` that could narrow the range and that nobody is
// testing. It returns fewer only if there are no more. It plans as if `bounds` were the whole
// range.
pub fn Planner.choose(
  edit self,
  series: Series,
  evidence: Evidence,
  bounds: Bounds,
  running: [Int],
  count: Int,
) -> List<Int> {
  require evidence.last_pass <= bounds.low < bounds.high <= evidence.first_failure
  require running.all(build => bounds.has(build))

  @cuts.clear()
  @cuts.push(Mark(series, bounds.low))
  @cuts.push(Mark(series, bounds.high))
  for build in running { @add_cut(series, build) }
  limit = running.size + count + spare_openings
  @openings.find_most_promising(series, evidence, bounds, limit)

  // Each build that's chosen takes the place of one that was penciled in.
  var builds = @even_shares(series, count), chosen = 0
  for build in builds { @add_cut(series, build) }
  for penciled in 0..builds.size {
    @remove_cut(builds[penciled])
    better = @best_build(series) else continue
    @add_cut(series, better)
    builds[chosen] = better
    chosen += 1
  }

  builds.truncate(chosen)
  builds
}

fn Planner.cuts_before(self, build: Int) -> Int { @cuts.partition_point(cut => cut.build < build) }

fn Planner.add_cut(edit self, series: Series, build: Int) {
  @cuts.insert(@cuts_before(build), Mark.inside(series, build))
}

fn Planner.remove_cut(edit self, build: Int) { _ = @cuts.remove(@cuts_before(build)) }

// Deals `count` new cuts among the gaps, and spaces them evenly in each. They may land on builds
// that can't be tested, or on each other.
fn Planner.even_shares(edit self, series: Series, count: Int) -> List<Int> {
  @shares.clear()
  for gap in 0..@cuts.size - 1 { @shares.push(@share_of(gap, 1)) }
  for _ in 0..count {
    var neediest: Int? = none, most = 0.0
    for gap, share in @shares {
      if share.gain > most { (neediest, most) = (some(gap), share.gain) }
    }

    gap = neediest else break
    @shares[gap] = @share_of(gap, @shares[gap].parts + 1)
  }

  var builds = List<Int>()
  for gap, share in @shares {
    for part in 1..share.parts {
      builds.push(
        suspicion.quantile(series, @cuts[gap], @cuts[gap + 1], F64(part) / F64(share.parts))
      )
    }
  }

  builds
}

fn Planner.share_of(self, gap: Int, parts: Int) -> Share {
  (from, to) = (@cuts[gap], @cuts[gap + 1])
  if parts >= to.build - from.build { return Share { parts, gain: 0.0 } }
  Share {
    parts,
    gain: suspicion.between(from, to) * (usual_gains.get(parts - 1) else gain_from(parts)),
  }
}

// What one more part gains, for each unit of suspicion.
fn gain_from(parts: Int) -> F64 { (1.0 / F64(parts)).log1p() }

const usual_gains: List<F64> = List.filled_by(8, index => gain_from(index + 1))

fn Planner.best_build(self, series: Series) -> Int? {
  var search = Search()
  for opening in @openings.promising {
    var gap = @cuts_before(opening.first) - 1
    while @cuts[gap].build < opening.last {
      search.visit(series, Site { opening, from: @cuts[gap], to: @cuts[gap + 1] })
      gap += 1
    }
  }

  search.best_build()
}
