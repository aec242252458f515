// Cuts the input into pieces of whole lines, which can be parsed independently.
import crc
import io

const byte_order_mark: [u8; 3] = [0xef, 0xbb, 0xbf]

// Where the input's first line begins.
pub spec fn mark_size(input: [u8]) -> Int {
  if input.size >= 3 and input[0] == 0xef and input[1] == 0xbb and input[2] == 0xbf { 3 } else { 0 }
}

pub fn skip_mark(text: [u8]) -> Size {
  claim result == mark_size(text)

  if text.starts_with(byte_order_mark) { byte_order_mark.size } else { 0 }
}

// Can the input be cut here without cutting a line?
pub spec fn is_between_lines(input: [u8], at: Int) -> Bool {
  at == 0 or at == input.size or (0 < at < input.size and input[at - 1] == '\n')
}

// The text between two cuts, less the byte-order mark that the input may begin with.
pub spec fn between(input: [u8], from: Int, to: Int) -> [u8] {
  if 0 <= from <= to <= input.size and mark_size(input) <= to {
    input[max(from, mark_size(input))..to]
  } else {
    []
  }
}

// An input that's read in order.
pub type Stream {
  pub readonly reader: io.Reader,
  pub readonly given: ProofOnly<List<List<u8>>> = proof_only([]),  // The pieces so far
  pub readonly is_drained: ProofOnly<Bool> = proof_only(false),    // Has it found the input's end?
}

pub fn Stream.new(take reader: io.Reader) -> Stream { Stream { reader } }

// Returns the lines that have arrived, and only waits if there are none.
pub fn Stream.next(edit self) -> List<u8>? {
  // Each piece is whole lines, and begins where the last one ended. They stop only with the input.
  claim every input: List<u8> {
    if succeeds
        and io.holds(@reader.name, input)
        and input.size <= @reader.end
        and (old @reader).position() <= input.size
        and is_between_lines(input, (old @reader).position()) {
      match result {
        some(text) => is_between_lines(input, @reader.position())
          and (old @reader).position() < @reader.position()
          and text == between(input, (old @reader).position(), @reader.position())
        none => (old @reader).position() == input.size
      }
    }
  }

  claim if succeeds and result is some(text) { @given == old @given + [text] }
  claim if succeeds and result is none { @given == old @given and @is_drained }

  var searched: Size = 0
  while @reader.fill(searched + 1) > searched {
    invariant @reader.name == (old @reader).name and @reader.end == (old @reader).end
    invariant @given == old @given
    invariant @reader.position() == (old @reader).position() and searched <= @reader.buffered().size

    if @reader.buffered()[searched..].find_last('\n') is some(at) {
      return @take_bytes(searched + at + 1)
    }

    searched = @reader.buffered().size
  }

  if searched > 0 { return @take_bytes(searched) }
  @is_drained = proof_only(true)
  none
}

pub fn Stream.has_ended(edit self) -> Bool {
  claim every input: List<u8> {
    if succeeds and io.holds(@reader.name, input) and input.size <= @reader.end {
      result == (@reader.position() >= input.size)
    }
  }

  has_ended = @reader.fill(1) == 0
  @is_drained = proof_only(has_ended)
  has_ended
}

fn Stream.take_bytes(edit self, size: Size) -> List<u8> {
  text = @reader.buffered()[..size]
  lines = copy if @reader.position() == 0 { text[skip_mark(text)..] } else { text }
  @reader.skip(size)
  @given = proof_only(@given + [lines])
  lines
}

// A regular file, whose pieces can be read in any order and on any core. As with a Stream, what's
// added to it after it's opened is left out.
pub type Sliced {
  pub readonly file: io.File,
  pub readonly size: Size,
  pub readonly piece_size: PieceSize,
}

pub type PieceSize = Int where 1 <= it <= 1 << 30

pub fn Sliced.new(take file: io.File, piece_size: PieceSize) -> Sliced {
  claim every input: List<u8> {
    if succeeds and io.holds(result.file.name, input) { result.size == input.size }
  }

  Sliced { size: file.size(), file, piece_size }
}

// The first place, from `at` on, where the input can be cut.
pub spec fn cut_from(input: [u8], at: Int) -> Int {
  claim is_between_lines(input, result) and min(at, input.size) <= result <= input.size
  claim every earlier in at..result { not is_between_lines(input, earlier) }

  if at <= 0 { return 0 }
  if at >= input.size { return input.size }
  min(at + input[at - 1..].find_or_end('\n'), input.size)
}

// The lines that begin in `size` bytes of the input, from `start` on.
pub spec fn piece_of(input: [u8], start: Int, size: Int) -> [u8] {
  between(input, cut_from(input, start), cut_from(input, start + size))
}

pub fn Sliced.starts(self) -> List<Size> {
  claim every k, start in result { start == k * @piece_size and start < @size }
  claim result.size * @piece_size >= @size

  List.filled_by(@size.ceil_div(@piece_size), k => k * @piece_size)
}

// Pieces that reach the end of a file make it up, with nothing left out, repeated or moved.
pub proof fn pieces_make_up_the_file(input: [u8], size: Int, starts: [Int]) {
  require size > 0, starts.size * size >= input.size
  require every k, start in starts { start == k * size }
  claim starts.flat_map(start => piece_of(input, start, size)) == input[mark_size(input)..]

  prove every count in 0..=starts.size {
    starts[..count].flat_map(start => piece_of(input, start, size))
      == between(input, 0, cut_from(input, count * size))
  }
}

// The texts on the two sides of a cut make up the text around it.
pub proof fn cutting_loses_nothing(input: [u8], from: Int, at: Int, to: Int) {
  require from <= at <= to
  require is_between_lines(input, from), is_between_lines(input, at), is_between_lines(input, to)
  claim between(input, from, at) + between(input, at, to) == between(input, from, to)
}

// A piece is read with this many more bytes, which nearly always hold the end of its last line.
const overlap = 256

// Some whole lines, and the bytes that were read around them.
pub type Piece { bytes: List<u8>, first: Size, end: Size } where first <= end <= bytes.size

pub fn Piece.text(self) -> [u8] { @bytes[@first..@end] }

// The lines that begin in the piece at `start`.
pub fn Sliced.piece(self, start: Size) -> Piece {
  require start < @size
  claim never uses files except [files.read]
  claim every input: List<u8> {
    if succeeds and io.holds(@file.name, input) and input.size == @size {
      result.text() == piece_of(input, start, @piece_size)
    }
  }

  // A line begins after a newline, so the piece's newlines lie one byte before the piece does.
  from = max(start - 1, 0)
  last = min(start + @piece_size, @size) - 1 - from
  var bytes = @read(from, last + overlap)
  first = if start == 0 { 0 } else { bytes[..last].find_or_end('\n') + 1 }
  if first > last { return Piece { bytes, first: 0, end: 0 } }

  while not bytes[last..].has('\n') and from + bytes.size < @size {
    invariant last < bytes.size <= @size - from
    invariant every input: List<u8> {
      if io.holds(@file.name, input) and input.size == @size {
        bytes == input[from..from + bytes.size]
      }
    }

    bytes.extend(@read(from + bytes.size, bytes.size))
  }

  end = min(last + bytes[last..].find_or_end('\n') + 1, bytes.size)
  prove every input: List<u8> {
    if io.holds(@file.name, input) and input.size == @size {
      from + first == cut_from(input, start) and from + end == cut_from(input, start + @piece_size)
    }
  }

  Piece { first: if start == 0 { skip_mark(bytes[..end]) } else { first }, end, bytes }
}

// Reads up to `size` bytes. Like a Stream, it fails with `busy` if the file has become shorter.
fn Sliced.read(self, at: Size, size: Size) -> List<u8> {
  @file.read_exact(at, min(size, @size - at)) else fail @file.error(:busy)
}

pub fn Sliced.changed(self) -> io.Error { @file.error(:changed) }

// Tells one version of a piece from another, unless they were made to collide.
pub fn checksum(text: [u8]) -> u64 { crc.crc64(0, text) }
