// What each stage of reading a batch has done.
part of batch

// The first `count` lines have been found, and the first bytes of each and of the next are copied.
spec fn are_noted(text: [u8], starts: [u32], heads: [u8], count: Int) -> Bool {
  lookbehind <= text.size
    and are_lines(text[lookbehind..], starts, count)
    and every line in 0..=count { has_head(text, lookbehind + starts[line], heads, line) }
}

spec fn has_head(text: [u8], start: Int, heads: [u8], line: Int) -> Bool {
  0 <= start <= text.size - snippet
    and 0 <= line * snippet <= heads.size - snippet
    and every at in line * snippet..(line + 1) * snippet {
      heads[at] == text[start + at - line * snippet]
    }
}

// Those lines take up every newline to the end of the block at `at`, except the ones in the mask.
spec fn is_scanned(text: [u8], starts: [u32], heads: [u8], count: Int, at: Int, mask: u64) -> Bool {
  if not are_noted(text, starts, heads, count) { return false }
  next = lookbehind + Int(starts[count])
  0 <= at <= text.size - block
    and next <= at + block
    and (next > at or has_no_newline(text, next, at))
    and every lane in 0..block {
      has_bit(mask, lane) == (at + lane >= next and text[at + lane] == '\n')
    }
}

proof fn one_bit_is_cleared(mask: u64) {
  claim masks.clear_first_set_bit(mask).count_ones() == max(mask.count_ones() - 1, 0)
}

// Each of the first lines that was read has what `read_head` found in it.
spec fn Batch.has_read_heads(self, count: Int) -> Bool {
  count <= capacity and every line in 0..count {
    head = head_at(@heads, line * snippet)
    @millis[line] == unread
      or (head.is_valid and @numbers[line] == head.number and @outcomes[line] == head.outcome)
  }
}

spec fn head_at(text: [u8], at: Int) -> Head {
  require 0 <= at <= text.size - snippet and text.size <= 1 << 48

  read_head(
    text.load_le32(at),
    text.load_le32(at + 4),
    text.load_le32(at + 8),
    text.load_le32(at + 12),
  )
}

// What `read_head` finds with shifts and masks is what the text says, a byte at a time.
proof fn head_is_right(text: [u8], start: Int, heads: [u8], line: Int) {
  require has_head(text, start, heads, line) and heads.size <= 1 << 48

  spec head = head_at(heads, line * snippet)
  claim if head.is_valid { begins_as(text, start, head.number, head.outcome) }

  at = line * snippet
  words = Words {
    first: heads.load_le32(at),
    second: heads.load_le32(at + 4),
    third: heads.load_le32(at + 8),
    fourth: heads.load_le32(at + 12),
  }

  prove every k in 0..16 { text[start + k] == words.byte(k) }
  if head.is_valid {
    digits = words.digits()
    digits_are_found(words)
    word_is_read_right(words)
    number_is_read_right(words)
    prove every k in 0..8 {
      k > digits or value_of_digits(text[start..start + k], 10) == words.value(k)
    }

    prove has_word(text, start + digits, head.outcome)
  }
}

// A line's first sixteen bytes.
data Words { first: u32, second: u32, third: u32, fourth: u32 }

spec fn Words.head(self) -> Head { read_head(@first, @second, @third, @fourth) }

spec fn Words.byte(self, at: Int) -> u8 {
  word = if at < 4 { @first } else if at < 8 { @second } else if at < 12 { @third } else { @fourth }
  u8.wrap(word >> (8 * (at & 3)))
}

// How many digits `read_head` takes the build's number to have.
spec fn Words.digits(self) -> Int {
  head = @head()
  Int(head.bits >> 3) - if head.outcome == 2 and not head.is_skip { 9 } else { 5 }
}

spec fn Words.value(self, digits: Int) -> Int {
  if digits <= 0 { 0 } else { 10 * @value(digits - 1) + (Int(@byte(digits - 1)) - 48) }
}

spec fn Words.has(self, at: Int, word: u32) -> Bool {
  @byte(at) == u8.wrap(word)
    and @byte(at + 1) == u8.wrap(word >> 8)
    and @byte(at + 2) == u8.wrap(word >> 16)
    and @byte(at + 3) == u8.wrap(word >> 24)
}

proof fn digits_are_found(words: Words) {
  require words.head().is_valid

  spec digits = words.digits()
  claim 1 <= digits <= 7 and words.byte(digits) == ' ' by bits
  claim every at in 0..7 { at >= digits or '0' <= words.byte(at) <= '9' } by bits
  claim (non_digits(words.first) == 0) == (digits >= 4) by bits
  claim u32(non_digits(if digits >= 4 { words.second } else { words.first }).trailing_zeros()) & 24
    == 8 * (digits & 3) by bits
}

proof fn word_is_read_right(words: Words) {
  require words.head().is_valid

  spec at = words.digits() + 1
  claim match words.head().outcome {
    0 => words.has(at, pass_word)
    1 => words.has(at, fail_word)
    2 => words.has(at, skip_word)
      or (words.has(at, unusable_words.0) and words.has(at + 4, unusable_words.1))
    else => false
  }

  digits_are_found(words)
  words_are_shifted(words, words.digits())
}

proof fn words_are_shifted(words: Words, digits: Int) {
  require 1 <= digits <= 7

  spec bits = u32(24 - 8 * (digits & 3))
  spec middle = if digits >= 4 { words.second } else { words.first }
  spec later = if digits >= 4 { words.third } else { words.second }
  spec latest = if digits >= 4 { words.fourth } else { words.third }
  claim words.has(digits + 1, shift_up(later, middle, bits))
  claim words.has(digits + 5, shift_up(latest, later, bits))
}

proof fn digits_are_added_up(words: Words, digits: Int) {
  require 1 <= digits <= 7 and every at in 0..7 { at >= digits or '0' <= words.byte(at) <= '9' }

  spec bits = u32(8 * (digits & 3))
  spec earlier = if digits >= 4 { words.first } else { u32(0) }
  spec middle = if digits >= 4 { words.second } else { words.first }
  claim value_of_four(shift_down(earlier, 0, bits)) == words.four_before(digits - 4)

  claim value_of_four(shift_down(middle, earlier, bits)) == words.four_before(digits)
}

spec fn Words.digit(self, at: Int) -> Int {
  if at < 0 { 0 } else { Int(@byte(at) & 15) }
}

// The value of the four digits before `end`, as if the line began with zeros.
spec fn Words.four_before(self, end: Int) -> Int {
  1000 * @digit(end - 4) + 100 * @digit(end - 3) + 10 * @digit(end - 2) + @digit(end - 1)
}

proof fn number_is_read_right(words: Words) {
  require words.head().is_valid
  claim words.head().number == words.value(words.digits())

  digits = words.digits()
  digits_are_found(words)
  digits_are_added_up(words, digits)
  prove every at in 0..digits { words.digit(at) == Int(words.byte(at)) - 48 }
  prove every k in 0..digits + 1 {
    words.value(k) == 10_000 * words.four_before(k - 4) + words.four_before(k)
  }
}
