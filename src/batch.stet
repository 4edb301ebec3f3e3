// Reads the commonest lines many at a time, each in a lane of a vector. Such a line is for one
// build, and has single spaces and no comment, as in `3141 fail 7m30s 20`.
//
// It refuses nothing. Any other line, right or wrong, is marked as unread and left to the parser.
// Every lane goes through every step, so numbers may wrap in lanes that are then marked or ignored.
// They're all u32s, because the vector code for a mix of widths is several times slower.
part proofs/batch

import masks
import cpu/simd512
import ./costs { no_millis }

const capacity = 128
const max_bytes = 64 * capacity
const lanes = 16
type Count = Int where 0 <= it <= capacity

// A line is read from two *snippets* of this many bytes, one at its start and one at its end.
const snippet = 16

// Newlines are found a block at a time. The first few in each are noted without a branch, even if
// they aren't there, which takes some room past the last line.
const block = 64
const usual_lines = 4
const room = capacity + usual_lines + 1

// How much text there has to be before and after the start of a batch.
pub const lookbehind = snippet
pub const lookahead = block + 1 + snippet

const unread: u32 = 0  // No cost is zero, so these `millis` mark a line that wasn't read.

pub type Batch {
  pub readonly size: Count = 0,
  pub readonly numbers: [u32; capacity] = [0; capacity],
  pub readonly millis: [u32; capacity] = [0; capacity],
  pub readonly weights: [u32; capacity] = [0; capacity],
  pub readonly outcomes: [u32; capacity] = [0; capacity],  // Positions in `Outcome.all`.
  // Where each line starts, and the bytes just after and just before that.
  starts: [u32; room] = [0; room],
  heads: [u8; room * snippet] = [0; room * snippet],
  tails: [u8; room * snippet] = [0; room * snippet],
  // Costs in seconds are quicker to read, so that's tried until it first leaves a line unread.
  has_other_lines: Bool = false,
}
  claim @numbers.all(number => number < 1 << 30)  // So counting on from one can't wrap.

pub fn Batch.new() -> Batch { Batch {} }

// Returns how many bytes of the batch come before a line. Line `size` is the one after the batch.
pub fn Batch.start_of(self, line: Count) -> Int { @starts[line] }

// The lines in `first..end` were read, and have consecutive numbers.
pub spec fn Batch.is_run(self, first: Int, end: Int) -> Bool {
  0 <= first <= end <= @size and every line in first..end {
    @millis[line] != unread and @numbers[line] == @numbers[first] + (line - first)
  }
}

// Returns the end of the run of lines from `first`.
pub simd fn Batch.run_end(self, first: Int) -> Count {
  require 0 <= first < @size
  claim @is_run(first, result)

  if @millis[first] == unread { return first }
  offset = @numbers[first] -% u32(first)
  for line in first..@size {
    if (@millis[line] == unread) | (@numbers[line] != offset +% u32(line)) { return line }
  }

  @size
}

// The batch has the text's first lines, with none left out, split or run together.
pub spec fn Batch.has_lines_of(self, text: [u8]) -> Bool { are_lines(text, @starts, @size) }

spec fn are_lines(text: [u8], starts: [u32], count: Int) -> Bool {
  0 <= count < starts.size and starts[0] == 0 and every line in 0..count {
    end = Int(starts[line + 1]) - 1
    has_no_newline(text, starts[line], end) and text.get(end) == '\n'
  }
}

spec fn has_no_newline(text: [u8], from: Int, to: Int) -> Bool {
  0 <= from <= to <= text.size and every at in from..to { text[at] != '\n' }
}

// The text at `start` is this number in decimal, a space, and the word for this outcome.
pub spec fn begins_as(text: [u8], start: Int, number: Int, outcome: Int) -> Bool {
  any digits in 1..8 {
    has_number(text, start, start + digits, number) and has_word(text, start + digits, outcome)
  }
}

spec fn has_number(text: [u8], from: Int, to: Int, number: Int) -> Bool {
  0 <= from <= to <= text.size
    and (every at in from..to { text[at].is_digit() })
    and value_of_digits(text[from..to], 10) == number
}

spec fn has_word(text: [u8], at: Int, outcome: Int) -> Bool {
  match outcome {
    0 => appears_at(text, " pass", at)
    1 => appears_at(text, " fail", at)
    2 => appears_at(text, " unusable", at) or appears_at(text, " skip", at)
    else => false
  }
}

// Replaces the batch with some of the lines from `start`. It may have none, if the first is very
// long or ends near the end of the text.
pub fn Batch.read(edit self, text: [u8], start: Size) {
  require lookbehind <= start <= text.size - lookahead
  claim @has_lines_of(text[start..])

  // A line that's read gets the number and the outcome that it begins with.
  claim every line in 0..@size {
    @millis[line] == unread
      or begins_as(text, start + @starts[line], @numbers[line], @outcomes[line])
  }

  @find_lines(text[start - lookbehind..].first_items(max_bytes))
  @has_other_lines = @has_other_lines or not @read_lines_in_seconds()
  if @has_other_lines { @read_lines_in_any_units() }
  prove every line in 0..@size {
    @millis[line] == unread
      or begins_as(text, start + @starts[line], @numbers[line], @outcomes[line])
  } by {
    head_is_right(text, start + @starts[line], @heads, line)
  }
}

simd fn Batch.find_lines(edit self, text: [u8]) {
  require lookbehind + lookahead <= text.size <= max_bytes
  claim are_noted(text, @starts, @heads, @size)

  simd512.enable()
  @note_start(0, text, lookbehind)
  var found: Size = 0, at: Size = lookbehind
  while found < capacity and at <= text.size - lookahead {
    invariant are_noted(text, @starts, @heads, min(found, capacity))
    invariant found >= capacity or has_no_newline(text, lookbehind + @starts[found], at)

    var newlines = masks.bitmask_x64(lane => text[at + lane] == '\n')
    count = newlines.count_ones()
    for line in 0..usual_lines {
      invariant newlines.count_ones() == max(count - line, 0)
      invariant is_scanned(text, @starts, @heads, found + min(line, count), at, newlines)

      @note_next(found + line, text, at, edit newlines)
    }

    if count > usual_lines {
      for line in found + usual_lines..min(found + count, capacity) {
        invariant newlines.count_ones() == found + count - line
        invariant is_scanned(text, @starts, @heads, line, at, newlines)

        @note_next(line, text, at, edit newlines)
      }
    }

    found += count
    at += block
  }

  @size = min(found, capacity)
}

// Ends a line at the first of the newlines that are left in the block at `at`.
inline fn Batch.note_next(edit self, line: Int, text: [u8], at: Size, edit newlines: u64) {
  claim newlines.count_ones() == max(old newlines.count_ones() - 1, 0)
  claim every done in 0..=line {
    if is_scanned(text, old @starts, old @heads, done, at, old newlines) {
      if old newlines == 0 {
        is_scanned(text, @starts, @heads, done, at, newlines)
      } else {
        done < line or is_scanned(text, @starts, @heads, line + 1, at, newlines)
      }
    }
  }

  proof one_bit_is_cleared(newlines)
  @note_start(line + 1, text, at + masks.first_set_bit(newlines) + 1)
  newlines = masks.clear_first_set_bit(newlines)
}

inline fn Batch.note_start(edit self, line: Int, text: [u8], start: Int) {
  claim 0 <= line < room and @starts == (old @starts).with_item_at(line, u32(start - lookbehind))
  claim has_head(text, start, @heads, line)
  claim every earlier in 0..line * snippet { @heads[earlier] == (old @heads)[earlier] }

  @starts[line] = u32(start - lookbehind)
  @tails[line * snippet..(line + 1) * snippet].copy_from(text[start - snippet..start])
  @heads[line * snippet..(line + 1) * snippet].copy_from(text[start..start + snippet])
}

simd fn Batch.read_lines_in_seconds(edit self) -> Bool {
  claim @has_read_heads(@size)

  simd512.enable()
  @read_lines(read_seconds)
}

simd fn Batch.read_lines_in_any_units(edit self) {
  claim @has_read_heads(@size)

  simd512.enable()
  _ = @read_lines(read_any_cost)
}

// Returns whether every line was read.
inline fn Batch.read_lines(edit self, read_cost: fn(Backward) -> CostText) -> Bool {
  var least = no_millis
  size = u32(@size)
  for line in 0..(@size + lanes - 1) / lanes * lanes {
    invariant @has_read_heads(line)  // Each pass only writes its own line.

    at = line * snippet
    head = read_head(
      @heads.load_le32(at),
      @heads.load_le32(at + 4),
      @heads.load_le32(at + 8),
      @heads.load_le32(at + 12),
    )

    tail = read_tail(
      @tails.load_le32(at + 28),
      @tails.load_le32(at + 24),
      @tails.load_le32(at + 20),
      @tails.load_le32(at + 16),
    )

    // The parts have to meet exactly, so that every byte of the line has been looked at.
    cost = read_cost(tail.before)
    bits = head.bits +% tail.bits +% if head.is_skip { 0 } else { cost.bits }
    is_whole = bits >> 3 == @starts[line + 1] -% @starts[line]
    given = if head.is_skip { no_millis } else { cost.millis }
    millis = if head.is_valid & tail.is_valid & is_whole { given } else { unread }
    least = min(least, if u32.wrap(line) < size { millis } else { no_millis })
    @millis[line] = millis
    @numbers[line] = head.number
    @outcomes[line] = head.outcome
    @weights[line] = tail.weight
  }

  least != unread
}

const pass_word = "pass".bytes.load_le32(0)
const fail_word = "fail".bytes.load_le32(0)
const skip_word = "skip".bytes.load_le32(0)
const unusable_words = ("unus".bytes.load_le32(0), "able".bytes.load_le32(0))
const ms_word = "ms".bytes.load_le16(0)

// A build's number, of up to 7 digits, and its result. Together they take `bits`.
data Head { is_valid: Bool, bits: u32, number: u32, outcome: u32, is_skip: Bool }

// Takes a line's first four words.
inline fn read_head(first: u32, second: u32, third: u32, fourth: u32) -> Head {
  // The space after the number is in `middle`.
  is_long = non_digits(first) == 0
  (earlier, middle) = if is_long { (first, second) } else { (u32(0), first) }
  (later, latest) = if is_long { (third, fourth) } else { (second, third) }
  digit_bits = u32(non_digits(middle).trailing_zeros()) & 24
  number_bits = digit_bits + if is_long { 32 } else { 0 }

  word = shift_up(later, middle, 24 - digit_bits)
  next_word = shift_up(latest, later, 24 - digit_bits)
  (is_pass, is_fail, is_skip) = (word == pass_word, word == fail_word, word == skip_word)
  is_unusable = (word == unusable_words.0) & (next_word == unusable_words.1)
  has_space = (middle >> Int(digit_bits)) & 0xff == ' '
  Head {
    is_valid: (number_bits != 0) & has_space & (is_pass | is_fail | is_skip | is_unusable),
    bits: number_bits + if is_unusable { 72 } else { 40 },
    number: value_of_eight(
      shift_down(earlier, 0, digit_bits),
      shift_down(middle, earlier, digit_bits),
    ),
    outcome: if is_pass { 0 } else if is_fail { 1 } else { 2 },
    is_skip,
  }
}

// Twelve bytes of text, from the last word back. Any that are out of reach are zero.
data Backward { last: u32, second: u32, third: u32 }

// A line's ending, and any weight of up to 3 digits with its space. Together they take `bits`.
data Tail { is_valid: Bool, bits: u32, weight: u32, before: Backward }

// Takes a line's last four words, from its newline back.
inline fn read_tail(last: u32, second: u32, third: u32, fourth: u32) -> Tail {
  ending_bits: u32 = if (last >> 16) & 0xff == '\r' { 16 } else { 8 }
  text = shift_up(last, second, ending_bits)
  digit_bits = last_digit_bits(text)
  has_weight = text -% 0x3000_0000 < 0x0a00_0000
  bits = ending_bits + if has_weight { digit_bits + 8 } else { 0 }
  (a, b) = if bits < 32 { (last, second) } else { (second, third) }
  (c, d) = if bits < 32 { (third, fourth) } else { (fourth, u32(0)) }
  Tail {
    is_valid: (not has_weight) | ((text <<% Int(digit_bits)) >> 24 == ' '),
    bits,
    weight: if has_weight { value_of_four(top(text, digit_bits)) } else { 1 },
    before: Backward {
      last: shift_up(a, b, bits),
      second: shift_up(b, c, bits),
      third: shift_up(c, d, bits),
    },
  }
}

// A cost and the space before it, which take `bits`. Its `millis` may be `unread`.
data CostText { millis: u32, bits: u32 }

// Reads up to 4 digits and an s.
inline fn read_seconds(text: Backward) -> CostText {
  last = shift_up(text.last, text.second, 8)
  is_long = non_digits(last) == 0
  digit_bits = last_digit_bits(last)
  before = (if is_long { text.second <<% 8 } else { last <<% Int(digit_bits) }) >> 24
  millis = 1000 *% value_of_four(if is_long { last } else { top(last, digit_bits) })
  CostText {
    millis: if (text.last >> 24 == 's') & (before == ' ') { millis } else { unread },
    bits: 16 + if is_long { 32 } else { digit_bits },
  }
}

// Reads up to 7 digits and a unit, perhaps after 1 or 2 digits and a larger unit.
inline fn read_any_cost(text: Backward) -> CostText {
  is_ms = text.last >> 16 == ms_word
  unit = if is_ms { 1 } else { unit_of(text.last >> 24) }
  unit_bits: u32 = if is_ms { 16 } else { 8 }
  last = shift_up(text.last, text.second, unit_bits)
  second = shift_up(text.second, text.third, unit_bits)

  // The byte before the digits is in `middle`.
  is_long = non_digits(last) == 0
  (middle, earlier) = if is_long { (second, u32(0)) } else { (last, second) }
  digit_bits = last_digit_bits(middle)
  digits = top(middle, digit_bits)
  amount = value_of_eight(if is_long { digits } else { 0 }, if is_long { last } else { digits })
  amount_bits = digit_bits + if is_long { 32 } else { 0 }

  // With this limit, the sum of two terms can't wrap.
  is_small = F32(i32.wrap(amount)) * F32(i32.wrap(unit)) <= 3e9
  rest = shift_up(middle, earlier, digit_bits)
  is_alone = rest >> 24 == ' '

  lead_unit = unit_of(rest >> 24)
  lead = rest <<% 8
  lead_bits = last_digit_bits(lead)
  is_led = (lead_unit > unit) & (lead_bits != 0) & ((lead <<% Int(lead_bits)) >> 24 == ' ')
  lead_millis = value_of_four(top(lead, lead_bits)) *% lead_unit

  is_valid = (amount_bits != 0) & (unit != 0) & is_small & (is_alone | is_led)
  millis = amount *% unit +% if is_alone { 0 } else { lead_millis }
  CostText {
    millis: if is_valid { millis } else { unread },
    bits: 8 + amount_bits + unit_bits + if is_alone { 0 } else { lead_bits + 8 },
  }
}

// Returns the milliseconds in the unit that a letter stands for, or else 0.
inline fn unit_of(letter: u32) -> u32 {
  if letter == 's' {
    1000
  } else if letter == 'm' {
    60_000
  } else if letter == 'h' {
    3_600_000
  } else {
    0
  }
}

// Words are little-endian, so later text is higher. These shift two neighbors by 0 to 3 bytes, and
// return the higher and the lower respectively. They ignore a whole word in `bits`.
inline fn shift_up(high: u32, low: u32, bits: u32) -> u32 {
  (high <<% Int(bits & 24)) | ((low >> 8) >> Int(~bits & 24))
}

inline fn shift_down(high: u32, low: u32, bits: u32) -> u32 {
  (low >> Int(bits & 24)) | ((high <<% 8) <<% Int(~bits & 24))
}

inline fn top(word: u32, bits: u32) -> u32 { word & ~(u32.max_value() >> Int(bits & 24)) }

// Returns how much of the top of a word is digits, or 0 if it all is.
inline fn last_digit_bits(word: u32) -> u32 { u32(non_digits(word).leading_zeros()) & 24 }

// Sets the top bit of each byte that isn't a decimal digit. It may also set that of a 9 which comes
// just after a byte that isn't ASCII, but no line with one of those is read.
inline fn non_digits(word: u32) -> u32 {
  values = word ^ 0x3030_3030
  ((values +% 0x7676_7676) | values) & 0x8080_8080
}

// These take digits that have only zero bytes before them.
inline fn value_of_eight(first: u32, last: u32) -> u32 {
  value_of_four(first) *% 10_000 +% value_of_four(last)
}

// Joins the digits in pairs, and then joins the two pairs.
inline fn value_of_four(digits: u32) -> u32 {
  claim if (digits & 15) < 10
      and (digits >> 8) & 15 < 10
      and (digits >> 16) & 15 < 10
      and (digits >> 24) & 15 < 10 {
    result
      == 1000 * (digits & 15)
        + 100 * ((digits >> 8) & 15)
        + 10 * ((digits >> 16) & 15)
        + ((digits >> 24) & 15)
  }

  pairs = (((digits & 0x0f0f_0f0f) *% (10 * 0x100 + 1)) >> 8) & 0x00ff_00ff
  (pairs *% (100 * 0x1_0000 + 1)) >> 16
}
