// Cuts the input into pieces of whole lines, which can be parsed independently.
import io

const byte_order_mark: [u8; 3] = [0xef, 0xbb, 0xbf]

fn without_mark(text: [u8]) -> [u8] { text.strip_prefix(byte_order_mark) else text }

// An input that's read in order.
pub type Stream { reader: io.Reader }

pub fn Stream.new(take reader: io.Reader) -> Stream { Stream { reader } }

// Returns the lines that have arrived, and only waits if there are none.
pub fn Stream.next(edit self) -> List<u8>? {
  var searched: Size = 0
  while @reader.fill(searched + 1) > searched {
    if @reader.buffered()[searched..].find_last('\n') is some(at) {
      return @take_bytes(searched + at + 1)
    }

    searched = @reader.buffered().size
  }

  if searched > 0 { @take_bytes(searched) } else { none }
}

pub fn Stream.has_ended(edit self) -> Bool { @reader.fill(1) == 0 }

fn Stream.take_bytes(edit self, size: Size) -> List<u8> {
  text = @reader.buffered()[..size]
  lines = copy if @reader.position() == 0 { without_mark(text) } else { text }
  @reader.skip(size)
  lines
}
