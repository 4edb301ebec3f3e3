// Finds the build where a trial is worth most, by branch and bound, so it looks at few of them. A
// trial's *worth* is the information that it's expected to give for each second that it takes.
//
// Worths are slow to work out, and are only ever compared. So each gets quick bounds, and is only
// worked out when those can't settle a comparison.
import ./openings { Opening }
import ./series { Series }
import ./suspicion { Mark }

// The search passes over builds that can't beat its best find by this factor.
const worthwhile = 1.01

// An opening, and the two neighboring cuts that a trial there would come between.
pub data Site { opening: Opening, from: Mark, to: Mark }

inline fn Site.before(self, series: Series, build: Int) -> F64 {
  suspicion.between(@from, Mark.inside(series, build))
}

inline fn Site.after(self, series: Series, build: Int) -> F64 {
  suspicion.between(Mark.inside(series, build), @to)
}

// The builds in `first..=last`. `before` is the site's suspicion up to the first one's mark, and
// `after` is its suspicion from the last one's.
data Span { first: Size, last: Size, before: F64, after: F64 }

// A span, and bounds on the most that a trial in it could be worth. All bounds are in one unit, but
// it isn't the one that `worth` uses.
data Prospect { span: Span, low: F64, high: F64 }

pub type Search { best: (Site, Prospect)? = none }

pub fn Search.new() -> Search { Search {} }

// Returns the best build so far, or none if there was none that can be tested.
pub fn Search.best_build(self) -> Int? { @best.map(((_, prospect)) => prospect.span.first) }

pub simd fn Search.visit(edit self, series: Series, site: Site) {
  first = max(site.opening.first, site.from.build + 1)
  last = min(site.opening.last, site.to.build - 1)
  if first > last { return }

  scale = 2.0 / suspicion.between(site.from, site.to)
  span = Span { first, last, before: site.before(series, first), after: site.after(series, last) }
  if @consider(series, site, scale, span) is some(all) { @explore(series, site, scale, all) }
}

// Searches a prospect that's promising, starting with its better half.
simd fn Search.explore(edit self, series: Series, site: Site, scale: F64, start: Prospect) {
  var prospect = start
  while prospect.span.first < prospect.span.last {
    span = prospect.span
    middle = (span.first + span.last) / 2
    early = Span { ..span, last: middle, after: site.after(series, middle) }
    late = Span { ..span, first: middle + 1, before: site.before(series, middle + 1) }
    one = @consider(series, site, scale, early)
    other = @consider(series, site, scale, late)
    if one is some(a) and other is some(b) {
      (better, worse) = if beats(series, site, b, 1.0, site, a) { (b, a) } else { (a, b) }

      // allow(deep-input): each level halves the span, so this goes at most 57 deep.
      @explore(series, site, scale, better)
      if not @is_promising(series, site, worse) { return }
      prospect = worse
    } else {
      prospect = one else other else return
    }
  }

  @best = (site, prospect)
}

// Returns none unless the span is promising.
inline fn Search.consider(self, series: Series, site: Site, scale: F64, span: Span) -> Prospect? {
  prospect = try appraise(series, site, scale, span)
  if @is_promising(series, site, prospect) { prospect } else { none }
}

inline fn Search.is_promising(self, series: Series, site: Site, prospect: Prospect) -> Bool {
  (best_site, best) = @best else return true
  beats(series, site, prospect, worthwhile, best_site, best)
}

// Says whether a prospect's worth is more than `factor` times a rival's.
inline fn beats(
  series: Series,
  site: Site,
  prospect: Prospect,
  factor: F64,
  rival_site: Site,
  rival: Prospect,
) -> Bool {
  if prospect.high <= rival.low * factor { return false }
  if prospect.low > rival.high * factor { return true }
  worth(series, site, prospect.span.first, prospect.span.last)
    > worth(series, rival_site, rival.span.first, rival.span.last) * factor
}

simd fn worth(series: Series, site: Site, first: Int, last: Int) -> F64 {
  cost = series.lowest_cost(first, last) else panic("a prospect has a build that can be tested")
  gain = suspicion.best_gain(site.from, Mark(series, first), Mark(series, last), site.to)
  gain * site.opening.best_chance(first, last) / cost.float_seconds()
}

// Returns none if no build in the span can be tested. `scale` is 2 over the site's suspicion.
inline fn appraise(series: Series, site: Site, scale: F64, span: Span) -> Prospect? {
  Span { first, last, before, after } = span
  cost = try series.lowest_cost(first, last)
  (low, high) = suspicion.entropy_bounds(larger(larger(before, after) * scale - 1.0, 0.0))
  (chances, out_of) = site.opening.best_odds(first, last)
  rate = chances / (out_of * scale * F64(cost.micros()))
  Prospect { span, low: low * rate, high: high * rate }
}

// This is quicker than `max`, which has to allow for NaNs.
inline fn larger(a: F64, b: F64) -> F64 {
  if a > b { a } else { b }
}
