// Cuts the input into pieces of whole lines, which can be parsed independently.
import crc
import io

const byte_order_mark: [u8; 3] = [0xef, 0xbb, 0xbf]

fn without_mark(text: [u8]) -> [u8] { text.strip_prefix(byte_order_mark) else text }

// An input that's read in order.
pub type Stream { reader: io.Reader }

pub fn Stream.new(take reader: io.Reader) -> Stream { Stream { reader } }

// Returns the lines that have arrived, and only waits if there are none.
pub fn Stream.next(edit self) -> List<u8>? {
  var searched: Size = 0
  while @reader.fill(searched + 1) > searched {
    if @reader.buffered()[searched..].find_last('\n') is some(at) {
      return @take_bytes(searched + at + 1)
    }

    searched = @reader.buffered().size
  }

  if searched > 0 { @take_bytes(searched) } else { none }
}

pub fn Stream.has_ended(edit self) -> Bool { @reader.fill(1) == 0 }

fn Stream.take_bytes(edit self, size: Size) -> List<u8> {
  text = @reader.buffered()[..size]
  lines = copy if @reader.position() == 0 { without_mark(text) } else { text }
  @reader.skip(size)
  lines
}

// A regular file, whose pieces can be read in any order and on any core. As with a Stream, what's
// added to it after it's opened is left out.
pub type Sliced { file: io.File, size: Size, piece_size: PieceSize }
pub type PieceSize = Int where 1 <= it <= 1 << 30

pub fn Sliced.new(take file: io.File, piece_size: PieceSize) -> Sliced {
  Sliced { size: file.size(), file, piece_size }
}

pub fn Sliced.starts(self) -> List<Size> {
  List.filled_by(@size.ceil_div(@piece_size), k => k * @piece_size)
}

// A piece is read with this many more bytes, which nearly always hold the end of its last line.
const overlap = 256

// Calls `f` with the lines that begin in the piece at `start`.
pub fn Sliced.with_piece<T: Owned, E>(self, start: Size, f: fn([u8]) -> T fails E) -> T {
  require start < @size

  // A line begins after a newline, so the piece's newlines lie one byte before the piece does.
  from = max(start - 1, 0)
  last = min(start + @piece_size, @size) - 1 - from
  var bytes = @read(from, last + overlap)
  first = if start == 0 { 0 } else { bytes[..last].find_or_end('\n') + 1 }
  if first > last { return f([]) }

  while not bytes[last..].has('\n') and from + bytes.size < @size {
    bytes.extend(@read(from + bytes.size, bytes.size))
  }

  text = bytes.first_items(last + bytes[last..].find_or_end('\n') + 1)[first..]
  f(if start == 0 { without_mark(text) } else { text })
}

// Reads up to `size` bytes. Like a Stream, it fails with `busy` if the file has become shorter.
fn Sliced.read(self, at: Size, size: Size) -> List<u8> {
  @file.read_exact(at, min(size, @size - at)) else fail @file.error(:busy)
}

pub fn Sliced.changed(self) -> io.Error { @file.error(:changed) }

// Tells one version of a piece from another, unless they were made to collide.
pub fn checksum(text: [u8]) -> u64 { crc.crc64(0, text) }
