// How much suspicion lies between two builds, and how much of it an answer would remove.
import ./series { Series }

// A build of weight 0 can still be the culprit, so every build gets this much more. Even in the
// longest series, that adds up to less than one unit of weight.
const least_suspicion = F64(2).powi(-60)

// The boundary just after a build. Testing that build tells which side of it the breakage is on.
pub type Mark { pub readonly build: Int, weight_so_far: i128 }

// Marks run from -1, before the first build, to `series.size`. That last position stands for
// "nothing is broken", which weighs as much as the last build does.
pub fn Mark.new(series: Series, build: Int) -> Mark {
  require -1 <= build <= series.size

  weight_so_far = if build < series.size {
    weight_through(series, build)
  } else {
    2 * weight_through(series, build - 1) - weight_through(series, build - 2)
  }

  Mark { build, weight_so_far }
}

// Does the same for a build of the series, more quickly.
pub inline fn Mark.inside(series: Series, build: Int) -> Mark {
  Mark { build, weight_so_far: series.weight_through(build) }
}

fn weight_through(series: Series, build: Int) -> i128 {
  if build < 0 { 0 } else { series.weight_through(build) }
}

// Subtracts in integers, so that light builds aren't rounded away after heavy ones.
pub inline fn between(from: Mark, to: Mark) -> F64 {
  to_float(to.weight_so_far - from.weight_so_far) + least_suspicion * F64(to.build - from.build)
}

// An Int takes one instruction to convert, where an i128 takes a call.
inline fn to_float(weight: i128) -> F64 {
  if Int.of(weight) is some(small) { return F64(small) }
  F64(weight)
}

// Returns the build whose mark is nearest to `share` of the way from `from` to `to`, by suspicion.
pub fn quantile(series: Series, from: Mark, to: Mark, share: F64) -> Int {
  require to.build - from.build >= 2

  target = between(from, to) * share
  var low = from.build + 1, high = to.build - 1
  while high - low > 1 {
    middle = low + (high - low) / 2
    if between(from, Mark.inside(series, middle)) < target { low = middle } else { high = middle }
  }

  short_by = target - between(from, Mark(series, low))
  over_by = between(from, Mark(series, high)) - target
  if short_by <= over_by { low } else { high }
}

// Returns the most information that one test in `first..=last` could give, if the answers at `from`
// and `to` were known. It's exact for a single build.
pub fn best_gain(from: Mark, first: Mark, last: Mark, to: Mark) -> F64 {
  require from.build < first.build <= last.build < to.build

  half = between(from, to) / 2.0
  if between(from, first) >= half { return gain(between(from, first), between(first, to)) }
  if between(last, to) >= half { return gain(between(from, last), between(last, to)) }
  gain(half, half)
}

// The entropy of an answer that separates these two amounts of suspicion, times their sum.
fn gain(left: F64, right: F64) -> F64 {
  left * (right / left).log1p() + right * (left / right).log1p()
}

// Brackets the entropy of an answer whose two sides differ by `lean` times their sum, from 0 to 1.
pub inline fn entropy_bounds(lean: F64) -> (F64, F64) {
  chord = chords[(lean * F64(chord_count)).to_int_clamped(0, chord_count - 1)]
  low = chord.base + chord.slope * lean
  (low, low + chord.height)
}

// A straight line that's just below a piece of the entropy's curve, which is at most `height`
// above.
data Chord { base: F64, slope: F64, height: F64 }

const chord_count = 64
const chords: List<Chord> = List.filled_by(chord_count, index => chord_at(index))
const rounding_room = 1e-12  // Rounding moves an entropy by under a hundredth of this.

// The curve is concave, so it's nowhere more than twice as far above a chord as it is halfway
// along.
fn chord_at(index: Int) -> Chord {
  (from, to) = (F64(index) / F64(chord_count), F64(index + 1) / F64(chord_count))
  slope = (entropy(to) - entropy(from)) / (to - from)
  bulge = entropy((from + to) / 2.0) - (entropy(from) + entropy(to)) / 2.0
  base = entropy(from) - slope * from - rounding_room
  Chord { base, slope, height: 2.0 * (bulge + rounding_room) }
}

fn entropy(lean: F64) -> F64 {
  if lean == 1.0 { 0.0 } else { gain((1.0 + lean) / 2.0, (1.0 - lean) / 2.0) }
}
