// A series' costs, in the narrowest numbers that hold them all exactly. Touching a new page of
// memory takes as long as reading hundreds of lines, so narrow numbers save time too.
import ./minima { Minima }

pub type Cost = Duration where it > 0s

// At each width, the greatest number stands for no cost, so it's never the lowest.
const no_seconds = u16.max_value()
pub const no_millis = u32.max_value()
const no_micros = Int.max_value()

pub type CostList = seconds(List<u16>) | millis(List<u32>) | micros(List<Int>)

// Claims speak of costs in microseconds, whatever width they're stored in.
pub spec fn micros_of(cost: Cost?) -> Int { cost?.micros() else no_micros }

pub spec fn cost_from_micros(micros: Int) -> Cost? {
  if 0 < micros < no_micros { Cost.of(micros * 1us) } else { none }
}

spec fn scaled(units: Int, unit_micros: Int, no_cost: Int) -> Int {
  if units == no_cost { no_micros } else { units * unit_micros }
}

pub spec fn CostList.in_micros(self) -> List<Int> {
  match self {
    :seconds(items) => items.map(n => scaled(n, 1_000_000, no_seconds))
    :millis(items) => items.map(n => scaled(n, 1000, no_millis))
    :micros(items) => items.map(n => scaled(n, 1, no_micros))
  }
}

pub fn CostList.new(room: Size) -> CostList {
  claim result.in_micros() == []

  :seconds(with_room<u16>(room))
}

fn with_room<T: Plain>(room: Size) -> List<T> {
  var items = List<T>()
  items.reserve(room)
  items
}

pub fn CostList.push(edit self, cost: Cost?) {
  claim @in_micros() == old @in_micros() + [micros_of(cost)]

  if @try_push(cost) { return }
  @widen()
  @push(cost)  // allow(deep-input): there are only three widths.
}

// Adds costs that are given in milliseconds, or as `no_millis`.
pub simd fn CostList.extend(edit self, millis: [u32]) {
  claim @in_micros() == old @in_micros() + millis.map(n => scaled(n, 1000, no_millis))

  if edit self is :seconds(items) {
    start = items.size
    var misfits: u32 = 0
    spec before = items
    for at, n in millis {
      invariant items.size == start + at and before.is_prefix_of(items)

      // Until there's a misfit, the seconds stand for the very same costs.
      invariant misfits != 0 or every done in 0..at {
        scaled(items[start + done], 1_000_000, no_seconds) == scaled(millis[done], 1000, no_millis)
      }

      seconds = n / 1000
      misfits |= if n == no_millis { 0 } else { (n - seconds * 1000) | u32(seconds >= no_seconds) }
      items.push(u16(min(seconds, no_seconds)))
    }

    if misfits == 0 { return }
    items.truncate(start)
    @widen()
  }

  if edit self is :millis(items) { items.extend(millis) }
  if edit self is :micros(items) { items.append(millis.map(millis_to_micros)) }
}

fn millis_to_micros(n: u32) -> Int {
  if n == no_millis { no_micros } else { Int(n) * 1000 }
}

fn CostList.try_push(edit self, cost: Cost?) -> Bool {
  claim @in_micros() == old @in_micros() + if result { [micros_of(cost)] } else { [] }

  match edit self {
    :seconds(items) => items.push(u16(in_units(cost, 1_000_000, no_seconds) else return false))
    :millis(items) => items.push(u32(in_units(cost, 1000, no_millis) else return false))
    :micros(items) => items.push(cost?.micros() else no_micros)
  }

  true
}

// Returns none unless the cost is a whole number of units, and fewer than `no_cost`.
inline fn in_units(cost: Cost?, unit_micros: Int, no_cost: Int) -> Int? {
  micros = cost?.micros() else return no_cost
  units = micros / unit_micros
  if units * unit_micros == micros and units < no_cost { units } else { none }
}

fn CostList.widen(edit self) {
  claim @in_micros() == old @in_micros() and self is not :seconds(_)

  self = match self {
    :seconds(items) =>
      :millis(items.map(n => if n == no_seconds { no_millis } else { u32(n) * 1000 }))
    :millis(items) => :micros(items.map(millis_to_micros))
    :micros(_) => panic("every cost is a whole number of microseconds")
  }
}

pub type Costs = seconds(Minima<u16>) | millis(Minima<u32>) | micros(Minima<Int>)

pub spec fn Costs.in_micros(self) -> List<Int> {
  match self {
    :seconds(minima) => minima.items().map(n => scaled(n, 1_000_000, no_seconds))
    :millis(minima) => minima.items().map(n => scaled(n, 1000, no_millis))
    :micros(minima) => minima.items().map(n => scaled(n, 1, no_micros))
  }
}

pub fn Costs.new(take list: CostList) -> Costs {
  claim result.in_micros() == old list.in_micros()

  match take list {
    :seconds(items) => :seconds(Minima(items, no_seconds))
    :millis(items) => :millis(Minima(items, no_millis))
    :micros(items) => :micros(Minima(items, no_micros))
  }
}

// Returns the lowest of the costs in `first..=last`, or none if there's no cost there.
pub inline fn Costs.lowest(self, first: Int, last: Int) -> Cost? {
  claim 0 <= first <= last < @in_micros().size
  claim every at in first..=last { micros_of(result) <= @in_micros()[at] }
  claim any at in first..=last { result == cost_from_micros(@in_micros()[at]) }

  match self {
    :seconds(minima) => from_units(minima.least(first, last), 1s, no_seconds)
    :millis(minima) => from_units(least_of_wide(minima, first, last), 1ms, no_millis)
    :micros(minima) => from_units(least_of_wide(minima, first, last), 1us, no_micros)
  }
}

// This isn't inline, to keep the callers of `lowest` small.
simd fn least_of_wide<T: Ordered + Plain>(minima: Minima<T>, first: Int, last: Int) -> T {
  minima.least(first, last)
}

inline fn from_units(units: Int, unit: Duration, no_cost: Int) -> Cost? {
  if units == no_cost { none } else { Cost(units * unit) }
}
