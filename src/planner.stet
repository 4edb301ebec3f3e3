// Chooses the builds to test next.
//
// Trials *cut* the suspects into gaps. The planner first pencils in new cuts at even shares of the
// doubt, around the trials that are running. Then it lifts each new cut in turn, and puts it down
// on the testable build where it's worth most, given all the others.
import ./doubt { Mark }
import ./evidence { Evidence }
import ./openings { Opening }
import ./search { Search, Site }
import ./series { Series }

// The search looks in one opening for each worker, so that all can be kept busy, and this many
// more.
const spare_openings = 8

type Plan {
  series: read Series,
  openings: List<Opening>,
  cuts: List<Mark>,  // In order. The first and last are the ends of the range of suspects.
}

// Returns up to `count` builds that could narrow the range and that nobody is testing. It returns
// fewer only if there are no more.
pub fn choose(series: Series, evidence: Evidence, running: [Int], count: Int) -> List<Int> {
  require running.all(build => evidence.last_pass < build < evidence.first_failure)

  ends = [evidence.last_pass, evidence.first_failure]
  cuts = (running + ends).sorted().map(build => Mark(series, build))
  promising = openings.most_promising(series, evidence, running.size + count + spare_openings)
  var plan = Plan { series, openings: promising, cuts }

  penciled = plan.even_shares(count)
  for build in penciled { plan.add_cut(build) }
  var chosen = List<Int>()
  for build in penciled {
    plan.remove_cut(build)
    better = plan.best_build() else continue
    plan.add_cut(better)
    chosen.push(better)
  }

  chosen
}

fn Plan.cuts_before(self, build: Int) -> Int { @cuts.partition_point(cut => cut.build < build) }

fn Plan.add_cut(edit self, build: Int) { @cuts.insert(@cuts_before(build), Mark(@series, build)) }

fn Plan.remove_cut(edit self, build: Int) { _ = @cuts.remove(@cuts_before(build)) }

// Deals `count` new cuts among the gaps, and spaces them evenly in each. They may land on builds
// that can't be tested, or on each other.
fn Plan.even_shares(self, count: Int) -> List<Int> {
  var parts = List.filled(@cuts.size - 1, 1)
  for _ in 0..count {
    var neediest: Int? = none, most = 0.0
    for gap, so_far in parts {
      if so_far >= @cuts[gap + 1].build - @cuts[gap].build { continue }
      gain = doubt.between(@cuts[gap], @cuts[gap + 1]) * (1.0 / F64(so_far)).log1p()
      if gain > most { (neediest, most) = (some(gap), gain) }
    }

    parts[neediest else break] += 1
  }

  var builds = List<Int>()
  for gap, total in parts {
    for part in 1..total {
      builds.push(doubt.quantile(@series, @cuts[gap], @cuts[gap + 1], F64(part) / F64(total)))
    }
  }

  builds
}

fn Plan.best_build(self) -> Int? {
  var search = Search()
  for opening in @openings {
    for gap in @cuts_before(opening.first) - 1..@cuts_before(opening.last + 1) {
      search.visit(@series, Site { opening, from: @cuts[gap], to: @cuts[gap + 1] })
    }
  }

  search.best_build()
}
