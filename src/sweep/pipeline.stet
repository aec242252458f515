// Takes a sweep from its input to standard output, a piece at a time on each core.
import cores
import io
import ../bad_line { BadLine }
import ../well_function/batching
import ../well_function/grid { Point }
import ./listing
import ./observations
import ./packed { Packed }
import ./pieces { Sliced, Stream }

pub fn print_values(path: Path?) {
  // The whole sweep is checked before anything is printed, so a bad line can't leave half a curve.
  claim before Printed.add(_, _) { check_all returned _ or hold returned _ }
  claim never uses Stdout except [Printed.add]

  opened = if path is some(name) { io.open(name) } else { io.open_stdin() }
  file = take opened else return print_held(io.stdin())
  if can_read_twice(file.stat()) {
    _ = print_reading_twice(Sliced(file, piece_size))
  } else {
    print_held(file.into_reader())
  }
}

const piece_size = 256 * 1024

// A small file isn't worth it, and those in /proc and /sys don't have the size that they report.
fn can_read_twice(input: io.Stat) -> Bool {
  if input.kind != :file or input.size <= piece_size { return false }

  // The results mustn't overwrite lines that are still to be read, as they would with `1<> FILE`.
  output = io.stat("/dev/stdout") catch _ { return false }
  not (output is some(stat) and stat.is_same_file(input))
}

fn print_held(take reader: io.Reader) {
  (held, _) = hold(reader)
  _ = print_in_order(held, piece => results(piece.points()))
}

fn hold(take reader: io.Reader) -> (List<Packed>, Stream) {
  // All of the input is read, and each piece's points are held, in order.
  claim if succeeds {
    result.1.is_drained
      and identical(
        result.0.map(piece => piece.original),
        result.1.given.map(text => points_in(text)),
      )
  }

  // No piece with a bad line is passed over.
  claim if succeeds {
    every text in result.1.given { is_parsed(text) }
  }

  claim never uses Stdout

  var stream = Stream(reader), progress = Progress<Packed> {}
  if stream.next() is some(text) { progress.add(parse(text, points => [Packed(points)])) }
  prove identical(
    progress.kept.map(piece => piece.original),
    stream.given.map(text => points_in(text)),
  )
  read_rest(stream, progress, points => [Packed(points)])
}

// Can the piece be parsed?
spec fn is_parsed(text: [u8]) -> Bool {
  opaque

  text.size <= Size.max_items() and observations.parse(text) succeeds
}

// The points that a piece is parsed to.
spec fn points_in(text: [u8]) -> [Point] {
  opaque

  if text.size <= Size.max_items() and observations.parse(text) returns parsed {
    parsed.points
  } else {
    []
  }
}

// Between the two readings, only a checksum of each piece is kept.
data Checked { start: Size, checksum: u64 }

// Returns where the pieces start, in the order that they had their turns.
fn print_reading_twice(file: Sliced) -> ProofOnly<List<Size>> {
  // Every piece of the file has its turn to be printed, once and in order. That the text which is
  // printed then is its results is only tested.
  claim if succeeds { result == file.starts() }

  printed = print_in_order(check_all(file), piece => reread(file, piece))
  proof_only(printed.map(piece => piece.start))
}

fn check_all(file: Sliced) -> List<Checked> {
  // It only succeeds if every piece has passed, and it prints nothing.
  claim if succeeds { result.map(piece => piece.start) == file.starts() }
  claim never uses Stdout

  checked = cores.fold(
    file.starts(),
    :in_order,
    Progress<Checked> {},
    start => check(file, start),
    Progress.add,
  )
  checked.kept
}

fn check(file: Sliced, start: Size) -> Outcome<Checked> {
  claim never uses files except [files.read]
  claim if succeeds and result is :good(_, kept) { kept.size == 1 and kept[0].start == start }
  claim every input: List<u8> {
    if succeeds and io.holds(file.file.name, input) and input.size == file.size {
      (result is :good(_, _))
        == observations.check(pieces.piece_of(input, start, file.piece_size)) succeeds
    }
  }

  piece = file.piece(start)
  line_count = observations.check(piece.text()) catch line { return :bad(line) }
  :good(line_count, [Checked { start, checksum: pieces.checksum(piece.text()) }])
}

fn reread(file: Sliced, checked: Checked) -> List<u8> { results(reread_points(file, checked)) }

fn reread_points(file: Sliced, checked: Checked) -> List<Point> {
  claim never uses files except [files.read]
  claim every input: List<u8> {
    if succeeds and io.holds(file.file.name, input) and input.size == file.size {
      identical(
        result,
        observations.parse(pieces.piece_of(input, checked.start, file.piece_size)).points,
      )
    }
  }

  piece = file.piece(checked.start)
  if pieces.checksum(piece.text()) != checked.checksum { fail file.changed() }
  parsed = observations.parse(piece.text()) catch _ { fail file.changed() }
  parsed.points
}

pub fn read_points(path: Path?) -> List<Point> { collect(io.reader_or_stdin(path)).0 }

fn collect(take reader: io.Reader) -> (List<Point>, Stream) {
  // All of the input is read, and the pieces' points are joined in order.
  claim if succeeds {
    result.1.is_drained and identical(result.0, result.1.given.flat_map(text => points_in(text)))
  }

  // No piece with a bad line is passed over.
  claim if succeeds {
    every text in result.1.given { is_parsed(text) }
  }

  var stream = Stream(reader), progress = Progress<Point> {}
  if stream.next() is some(text) { progress.add(parse(text, points => copy points)) }
  prove identical(progress.kept, stream.given.flat_map(text => points_in(text)))
  read_rest(stream, progress, points => copy points)
}

fn results(points: [Point]) -> List<u8> { listing.text(points, batching.values(points)) }

// What came of a piece. It can't know how many lines precede it, so it numbers its own from 1.
type Outcome<T> = good(line_count: Size, kept: List<T>) | bad(BadLine)

// What came of the first pieces of a sweep, which are all good.
type Progress<T> { line_count: Size = 0, kept: List<T> = [] }

fn Progress.add(edit self, take outcome: Outcome<T>) {
  match take outcome {
    :good(line_count, kept) => {
      @line_count += line_count
      @kept.append(kept)
    }
    :bad(line) => fail BadLine { ..line, number: @line_count + line.number }
  }
}

// Reads what follows the first piece, and returns all that `keep` has made of the pieces' points.
// The first is read by itself, since starting the cores takes longer than a small sweep does.
inline fn read_rest<T: Copy + Owned>(
  take stream: Stream,
  take progress: Progress<T>,
  keep: concurrent fn([Point]) -> List<T>,
) -> (List<T>, Stream) {
  if stream.has_ended() { return (progress.kept, stream) }

  (finished, drained) = cores.fold_stream(
    stream,
    Stream.next,
    :in_order,
    progress,
    text => parse(text, keep),
    Progress.add,
  )
  (finished.kept, drained)
}

fn parse<T: Owned>(text: [u8], keep: fn([Point]) -> List<T>) -> Outcome<T> {
  claim (result is :good(_, _)) == observations.parse(text) succeeds

  parsed = observations.parse(text) catch line { return :bad(line) }

  // The claims on `hold` and `collect` rest on this step.
  prove is_parsed(text) and identical(parsed.points, points_in(text))
  :good(parsed.line_count, keep(parsed.points))
}

// Prints each item's text, and returns the items in the order that they had their turns.
inline fn print_in_order<T: Copy + Owned, E: Copy>(
  items: [T],
  text_of: concurrent fn(T) -> List<u8> fails E | io.Error,
) -> ProofOnly<List<T>> {
  claim if succeeds { identical(result, items) }

  printed =
    cores.fold(items, :in_order, Printed<T> {}, item => Listed.of(item, text_of(item)), Printed.add)
  printed.items
}

// An item's text, on its way from the core that made it.
type Listed<T> { item: ProofOnly<T>, text: List<u8> }

fn Listed.of<T: Copy + Owned>(item: T, take text: List<u8>) -> Listed<T> {
  Listed { item: proof_only(item), text }
}

type Printed<T> { items: ProofOnly<List<T>> = proof_only([]) }

fn Printed.add(edit self, take listed: Listed<T>) {
  claim if succeeds { io.printed() == listed.text }

  io.with_stdout(add => add(listed.text))
  @items = proof_only(@items + [listed.item])
}
