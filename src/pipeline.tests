import system { FakeDisk }

with Fs, Disk, FileInfo, FileControl = FakeDisk.new()

// Checks a sweep, changes its file, and then reads it again.
fn reread_after(change: fn(io.File) fails io.Error) -> Text {
  io.save("in", "40 0\n40 0\n")
  file = Sliced(io.open("in"), piece_size)
  :good(_, kept) = check(file, 0) else panic("the sweep is good")
  change(io.open_to_write("in"))
  reread(file, kept[0]).utf8_lossy()
}

test "a file that's rewritten after its check isn't printed" {
  line = each("41 0\n", "4x 0\n")
  expect reread_after(file => file.write_at(5, line)) fails io.Error { reason: :changed, .. }
  expect reread_after(file => file.resize(5)) fails io.Error { reason: :busy, .. }
}

test "lines that are added after the check are left out" {
  expect reread_after(file => file.add("x\n")) == reread_after(_ => {})
}
