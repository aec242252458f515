import system { FakeDisk }

with Fs, Disk, FileInfo, FileControl = FakeDisk.new()

fn slice_up(text: [u8], piece_size: PieceSize) -> List<List<u8>> {
  io.save("in", text)
  file = Sliced(io.open("in"), piece_size)
  file.starts().map(start => copy file.piece(start).text())
}

test "a file's pieces are whole lines, and make up the file" (
  line_sizes: List<u16>,
  is_finished: Bool,
  size: u8,
) {
  var text = line_sizes.map(n => "x".repeat(n % if n % 5 == 0 { 700 } else { 7 })).join("\n")
  if is_finished { text.add("\n") }
  pieces = slice_up(text, 1 + Int(size)).filter(piece => not piece.is_empty())
  expect pieces.flatten()[..] == text.bytes
  expect pieces.first_items(max(pieces.size - 1, 0)).all(piece => piece.ends_with("\n"))
}

test "only a byte-order mark at the start of the file is dropped" {
  pieces = slice_up("\u{feff}a\n\u{feff}b\n", each(1..12))
  expect pieces.flatten()[..] == "a\n\u{feff}b\n".bytes
}

test "a checksum notices a changed byte, and lines that have changed places" (at: u8, bit: u8) {
  lines = List.filled_by(20, k => "{k.zero_pad(15)}\n")
  text = lines.join("").into_bytes()
  var changed = copy text, swapped = copy lines
  changed[at] ^= 1 << (bit % 8)
  swapped.swap(at % 16, at % 16 + 4)
  expect checksum(changed) != checksum(text)
  expect checksum(swapped.join("")) != checksum(text)
}

// A checksum that's made of running sums can miss a swap at some of these distances.
test "a checksum notices lines that have changed places, however far apart they are" {
  lines = List.filled_by(1024, k => "{(0.1 + F64(k) * 1e-5).to_fixed(7)} 0.125\n")
  text = lines.join("").into_bytes()
  (original, distance) = (checksum(text), 16 * each(4, 64, 256, 512))
  for at in 0..text.size - distance by 16 {
    var swapped = copy text
    for k in at..at + 16 { swapped.swap(k, k + distance) }
    expect checksum(swapped) != original
  }
}
