// Finds the lines of a text, 64 bytes at a time.
import masks

// Is there just one line from `start` to `end`, with its newline, unless the text ends first?
pub spec fn is_line(text: [u8], start: Int, end: Int) -> Bool {
  0 <= start < end <= text.size
    and (text[end - 1] == '\n' or end == text.size)
    and every at in start..end - 1 { text[at] != '\n' }
}

// Do the first `count` bounds part all the lines that end by `at`?
spec fn are_found(text: [u8], bounds: [Size], count: Int, at: Int) -> Bool {
  1 <= count <= bounds.size
    and bounds[0] == 0
    and bounds[count - 1] <= at <= text.size
    and (every k in 1..count { is_line(text, bounds[k - 1], bounds[k]) })
    and every later in bounds[count - 1]..at { text[later] != '\n' }
}

// Does `newlines` mark those from `from` on, in the block at `at`?
spec fn are_left(newlines: u64, text: [u8], at: Int, from: Int) -> Bool {
  0 <= at <= from <= at + 64 <= text.size and every k in 0..64 {
    has_bit(newlines, k) == (at + k >= from and text[at + k] == '\n')
  }
}

// Where each line begins, and then where the last one ends.
pub simd fn bounds(text: [u8]) -> List<Size> {
  claim result.size > 0 and result[0] == 0 and result[result.size - 1] == text.size
  claim every k in 1..result.size { is_line(text, result[k - 1], result[k]) }

  var found = List<Size>.filled(text.size / 32 + 72, 0), count: Size = 1, at: Size = 0
  while at + 64 <= text.size {
    invariant found.size >= 72 and are_found(text, found, count, at)

    if count + 64 > found.size { found.grow_by(found.size, 0) }
    total = find_in_block(text, at, edit found[count..][..64])
    count += total
    at += 64
  }

  found.truncate(count)
  for k in at..text.size {
    invariant are_found(text, found, found.size, k)

    if text[k] == '\n' { found.push(k + 1) }
  }

  if found.last() != text.size { found.push(text.size) }
  found
}

spec fn end_before(ends: [Size], k: Int, at: Int) -> Int {
  if 0 < k <= ends.size { ends[k - 1] } else { at }
}

// Are these the ends of the first `count` lines that end in the block at `at`?
spec fn are_ends(text: [u8], at: Int, ends: [Size], count: Int) -> Bool {
  0 <= count <= ends.size and every k in 0..count {
    at < ends[k] <= at + 64
      and is_line(text, end_before(ends, k, at), ends[k])
      and text[ends[k] - 1] == '\n'
  }
}

// Stores where each line of a block ends, and returns their number.
inline fn find_in_block(text: [u8], at: Size, edit ends: [Size]) -> Size {
  require at + 64 <= text.size, ends.size == 64
  claim are_ends(text, at, ends, result)
  claim every later in end_before(ends, result, at)..at + 64 { text[later] != '\n' }

  var row = [u8(0); 64]
  for k in 0..64 { row[k] = text[at + k] }
  var newlines = masks.bitmask_x64(k => row[k] == '\n')
  total = newlines.count_ones()

  // The first two are stored whether they're there or not, since that's quicker than asking.
  for k in 0..2 {
    invariant are_ends(text, at, ends, min(k, total))
    invariant are_left(newlines, text, at, end_before(ends, min(k, total), at))
    invariant newlines.count_ones() == max(total - k, 0)

    proof clearing_counts_down(newlines)
    ends[k] = at + 1 + masks.first_set_bit(newlines)
    newlines = masks.clear_first_set_bit(newlines)
  }

  for k in 2..total {
    invariant are_ends(text, at, ends, min(k, total))
    invariant are_left(newlines, text, at, end_before(ends, min(k, total), at))
    invariant newlines.count_ones() == max(total - k, 0)

    proof clearing_counts_down(newlines)
    ends[k] = at + 1 + masks.first_set_bit(newlines)
    newlines = masks.clear_first_set_bit(newlines)
  }

  proof clearing_counts_down(newlines)
  total
}

proof fn clearing_counts_down(mask: u64) {
  claim (mask.count_ones() == 0) == (mask == 0)
  claim masks.clear_first_set_bit(mask).count_ones() == max(mask.count_ones() - 1, 0)
}
