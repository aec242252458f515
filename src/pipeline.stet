// Takes a sweep from its input to standard output, a piece at a time on each core.
import cores
import io
import ./grid { Point }
import ./listing
import ./observations { BadLine }
import ./packed { Packed }
import ./pieces { Stream }
import ./sweep

// The whole sweep is read before anything is printed, so a bad line can't leave half a curve.
pub fn print_values(path: Path?) {
  held = hold(io.reader_or_stdin(path))
  print_in_order(held, piece => results(piece.points()))
}

pub fn read_points(path: Path?) -> List<Point> {
  var points = List<Point>()
  for piece in take hold(io.reader_or_stdin(path)) { points.append(piece.points()) }
  points
}

fn results(points: [Point]) -> List<u8> { listing.text(points, sweep.values(points)) }

// What came of a piece. It can't know how many lines precede it, so it numbers its own from 1.
type Outcome<T> = good(line_count: Size, T) | bad(BadLine)

// What came of the first pieces of a sweep, which are all good.
type Progress<T> { line_count: Size = 0, kept: List<T> = [] }

fn Progress.add(edit self, take outcome: Outcome<T>) {
  match take outcome {
    :good(line_count, item) => {
      @line_count += line_count
      @kept.push(item)
    }
    :bad(line) => fail BadLine { ..line, number: @line_count + line.number }
  }
}

fn hold(take reader: io.Reader) -> List<Packed> {
  var stream = Stream(reader), progress = Progress<Packed> {}

  // Starting the cores takes longer than a small sweep does.
  if stream.next() is some(text) { progress.add(pack(text)) }
  if stream.has_ended() { return progress.kept }

  cores.fold_stream(
    stream,
    Stream.next,
    :in_order,
    progress,
    text => pack(text),
    Progress.add,
  ).0.kept
}

fn pack(text: [u8]) -> Outcome<Packed> {
  parsed = observations.parse(text) catch line { return :bad(line) }
  :good(parsed.line_count, Packed(parsed.points))
}

inline fn print_in_order<T, E: Copy>(
  items: [T],
  text_of: concurrent fn(T) -> List<u8> fails E | io.Error,
) {
  _ = cores.fold(
    items,
    :in_order,
    0,
    text_of,
    (edit _, take text) => io.with_stdout(add => add(text)),
  )
}
