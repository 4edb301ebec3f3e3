// The running totals of a list of weights. While the weights are small, each takes two bytes.

const block = 64
const max_small_weight = 1023  // A block of these adds up to less than 2^16.

pub type Totals =
  // The low 16 bits of each total, and the whole of the total before each block.
  | small(low_bits: List<u16>, before_blocks: List<Int>)
  | large(List<i128>)

pub fn Totals.new(room: Size) -> Totals {
  var low_bits = List<u16>(), before_blocks = List<Int>()
  low_bits.reserve(room)
  before_blocks.reserve(room / block)
  :small(low_bits, before_blocks)
}

fn Totals.size(self) -> Size {
  match self {
    :small(low_bits, _) => low_bits.size
    :large(totals) => totals.size
  }
}

// Returns the sum of the weights in `0..=index`.
pub inline fn Totals.through(self, index: Size) -> i128 {
  match self {
    :small(low_bits, before_blocks) => small_total(low_bits, before_blocks, index)
    :large(totals) => totals[index]
  }
}

fn Totals.sum(self) -> i128 {
  if @size() == 0 { 0 } else { @through(@size() - 1) }
}

pub fn Totals.push(edit self, weight: Size) {
  if weight > max_small_weight and self is :small(_, _) {
    self = :large(List.filled_by(@size(), index => @through(index)))
  }

  before = @sum()
  match edit self {
    :small(low_bits, before_blocks) => {
      low_bits.push(u16.wrap(before + weight))
      start_blocks(low_bits, edit before_blocks)
    }
    :large(totals) => totals.push(before + weight)
  }
}

pub simd fn Totals.extend(edit self, weights: [u32]) {
  var heaviest: u32 = 0
  for weight in weights { heaviest = max(heaviest, weight) }
  if heaviest <= max_small_weight and edit self is :small(low_bits, before_blocks) {
    var total = low_bits.last() else 0
    start = low_bits.size
    for weight in weights { low_bits.push(u16.wrap(weight)) }
    for edit low in low_bits[start..] {
      total +%= low
      low = total
    }

    start_blocks(low_bits, edit before_blocks)
  } else {
    for weight in weights { @push(weight) }
  }
}

// Adds the totals before any blocks that have just begun.
fn start_blocks(low_bits: [u16], edit before_blocks: List<Int>) {
  while before_blocks.size * block < low_bits.size {
    end = before_blocks.size * block
    before_blocks.push(if end == 0 { 0 } else { small_total(low_bits, before_blocks, end - 1) })
  }
}

inline fn small_total(low_bits: [u16], before_blocks: [Int], index: Size) -> Int {
  before = before_blocks[index / block]
  before + (low_bits[index] -% u16.wrap(before))
}
