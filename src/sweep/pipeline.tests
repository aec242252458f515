import system { FakeDisk, FakeStdin }
import ./plain

with Fs, Disk, FileInfo, FileControl = FakeDisk.new()
with Stdin = FakeStdin.new([])

// Checks a sweep, changes its file, and then reads it again.
fn reread_after(change: fn(io.File) fails io.Error) -> Text {
  io.save("in", "40 0\n40 0\n")
  file = Sliced(io.open("in"), piece_size)
  :good(_, kept) = check(file, 0) else panic("the sweep is good")
  change(io.open_to_write("in"))
  reread(file, kept[0]).utf8_lossy()
}

test "a file that's rewritten after its check isn't printed" {
  line = each("41 0\n", "4x 0\n")
  expect reread_after(file => file.write_at(5, line)) fails io.Error { reason: :changed, .. }
  expect reread_after(file => file.resize(5)) fails io.Error { reason: :busy, .. }
}

test "lines that are added after the check are left out" {
  expect reread_after(file => file.add("x\n")) == reread_after(_ => {})
}

// Has the text arrive a few bytes at a time, and holds it, with the cores finishing in any order.
fn hold_arriving(text: [u8], size: Int) -> List<Point> {
  for k, chunk in text.chunks(size).list() { Stdin.after(1ms * k, chunk) }
  hold(io.stdin()).0.flat_map(piece => piece.points())
}

const short_sweep = "40 0.1\n4 0.1\r\n\n# late\n0.4 0.1\n0.04 0.1\n0.04 3\n1e-9 3"

test "a pipe's points are the same however its bytes arrive" {
  size = each(1, 2, 5, 16)
  simulate(only: [], () => {
    expect hold_arriving("\u{feff}{short_sweep}", size) == plain.parse(short_sweep).points
  })
}

test "a pipe's first bad line is named however its bytes arrive" {
  size = each(1, 2, 5, 16)
  simulate(only: [], () => {
    expect hold_arriving("{short_sweep}\n1\n0 1\n", size) fails BadLine {
      number: 9,
      reason: :not_two_numbers,
    }
  })
}
