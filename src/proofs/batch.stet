// What each stage of reading a batch has done.
part of batch

// The first `count` lines have been found, and the first bytes of each and of the next are copied.
spec fn are_noted(text: [u8], starts: [u32], heads: [u8], count: Int) -> Bool {
  lookbehind <= text.size
    and are_lines(text[lookbehind..], starts, count)
    and every line in 0..=count { has_head(text, lookbehind + starts[line], heads, line) }
}

spec fn has_head(text: [u8], start: Int, heads: [u8], line: Int) -> Bool {
  0 <= start <= text.size - edge
    and 0 <= line * edge <= heads.size - edge
    and every at in line * edge..(line + 1) * edge { heads[at] == text[start + at - line * edge] }
}

// Those lines take up every newline to the end of the block at `at`, except the ones in the mask.
spec fn is_scanned(text: [u8], starts: [u32], heads: [u8], count: Int, at: Int, mask: u64) -> Bool {
  if not are_noted(text, starts, heads, count) { return false }
  next = lookbehind + Int(starts[count])
  0 <= at <= text.size - block
    and next <= at + block
    and (next > at or has_no_newline(text, next, at))
    and every lane in 0..block {
      has_bit(mask, lane) == (at + lane >= next and text[at + lane] == '\n')
    }
}

proof fn one_bit_is_cleared(mask: u64) {
  claim masks.clear_first_set_bit(mask).count_ones() == max(mask.count_ones() - 1, 0)
}
