// Reads the height samples. Each line is one road, with its distances and heights in metres:
//
//   ROAD FROM TO DISTANCE:HEIGHT DISTANCE:HEIGHT …
import io
import parallel
import system
import ./lines { BadEnding }
import ./scanner { Scanner }
import ./terrain { Point, is_sample_height, is_surveyed, max_distance, max_sample_height }

pub type Id = Int where it >= 0

// `from` and `to` are the ids of junctions, and are the same for a road that's a loop.
pub type Road {
  pub readonly id: Id,
  pub readonly from: Id,
  pub readonly to: Id,
  pub readonly samples: List<Point>,
} where samples.size >= 2
  claim is_surveyed(@samples)

pub fn Road.new(id: Id, from: Id, to: Id, take samples: List<Point>) -> Road {
  proved require is_surveyed(samples)

  Road { id, from, to, samples }
}

// Whether the roads are in order of their ids, and none is given twice.
pub spec fn roads_in_order(roads: [Road]) -> Bool {
  every i in 1..roads.size { roads[i - 1].id < roads[i].id }
}

pub table Problem | message: Str {
  bad_id          | "expected the ids of a road and its two junctions, each from 0 to 2^63 - 1"
  bad_sample      | "expected DISTANCE:HEIGHT, as in 25:103.4"
  too_precise     | "a number can't be finer than a millimetre"
  bad_distance    | "a distance has to be from 0 to 4000000 m"
  bad_height      | "a height has to be from -100000 to 100000 m"
  late_start      | "a road's first sample has to be at distance 0"
  out_of_order    | "each sample has to be farther along than the one before"
  too_few_samples | "a road needs a sample at each end"
}

pub data BadLine { line: Int, column: Int, problem: Problem }
pub data RepeatedRoad { id: Id }
pub data NoRoads {}

BadLine is Shown {
  fn text(self) -> Text { "line {@line}, column {@column}: {@problem.message}" }
}

RepeatedRoad is Shown {
  fn text(self) -> Text { "road {@id} is given more than once" }
}

NoRoads is Shown {
  fn text(self) -> Text { "the input has no roads" }
}

// Enough lines to keep every core busy.
const batch_size = 1 << 22

// Returns the roads in order of their ids.
pub fn read(take reader: io.Reader) -> List<Road> {
  proved require reader.position() == 0, reader.end == system.no_limit
  claim never uses files except [files.read]
  claim if succeeds { result.size > 0 and roads_in_order(result) }

  // No input is believed, however long it is, unless it stops at the end of a line.
  claim every input: List<u8> {
    if succeeds and io.holds(reader.name, input) { input.last() == '\n' }
  }

  var parser = Parser(), wanted = batch_size
  while reader.fill(wanted) >= wanted {
    invariant reader.name == old reader.name and reader.end == system.no_limit

    // Every road so far came from the bytes that were skipped, and those end with a line ending.
    invariant reader.position() > 0 or parser.roads.is_empty()
    invariant every input: List<u8> {
      if io.holds(reader.name, input) and reader.position() > 0 {
        input.get(reader.position() - 1) == '\n'
      }
    }

    if reader.buffered().find_last('\n') is some(line_end) {
      parser.add_lines(reader.buffered()[..line_end + 1])
      reader.skip(line_end + 1)
      wanted = batch_size
    } else {
      wanted *= 2  // One line is longer than the batch.
    }
  }

  parser.add_lines(reader.buffered())
  parser.finish()
}

// Takes the input a batch of lines at a time, so that its text is never all in memory.
pub type Parser { pub readonly roads: List<Road> = [], lines_read: Int = 0 }
  claim @roads.size <= @lines_read

pub fn Parser.new() -> Parser { Parser {} }

// A batch that stops partway through a line is refused as cut short, unless an earlier line is bad.
pub fn Parser.add_lines(edit self, batch: [u8]) fails BadEnding | BadLine {
  // Only an empty batch, or a byte order mark before any road, is accepted without a line ending.
  claim if succeeds and batch.last() != '\n' {
    @roads == old @roads and (batch.is_empty() or @roads.is_empty())
  }

  lines.with_whole_lines(batch, @lines_read, whole => {
    first_line = @lines_read + 1
    parsed = parallel.filled_by(whole.size, i => parse_line(whole[i], first_line + i))
    for road in take parsed {
      if take road is some(found) { @roads.push(found) }
    }

    @lines_read += whole.size
  })
}

// Returns the roads in order of their ids.
pub fn Parser.finish(take self) -> List<Road> fails NoRoads | RepeatedRoad {
  claim never panics
  claim (fails NoRoads) == (old @roads).is_empty()
  claim if succeeds {
    is_permutation(result, old @roads) and roads_in_order(result)
  }

  if @roads.is_empty() { fail NoRoads {} }
  var roads = take @roads
  roads.sort_by_int(road => road.id)
  for i in 1..roads.size {
    if roads[i].id == roads[i - 1].id { fail RepeatedRoad { id: roads[i].id } }
  }

  roads
}

// Returns none for a line that's blank, or is only a comment.
fn parse_line(line: [u8], number: Int) -> Road? fails BadEnding | BadLine {
  claim never panics
  claim terminates

  var scanner = lines.scan(line, number)
  if not scanner.start_word() { return none }
  read_road(edit scanner) catch problem {
    fail BadLine { line: number, column: scanner.word_start + 1, problem }
  }
}

fn read_road(edit scanner: Scanner) -> Road fails Problem {
  id = read_id(edit scanner)
  from = read_id(edit scanner)
  to = read_id(edit scanner)
  var samples = List<Point>()
  samples.reserve(scanner.text.count(byte => byte == ':'))
  while scanner.start_word() {
    decreases max(scanner.text.size - scanner.at, 0)

    sample = read_sample(edit scanner)
    if samples.last() is some(previous) {
      if sample.distance <= previous.distance { fail :out_of_order }
    } else if sample.distance != 0 {
      fail :late_start
    }

    samples.push(sample)
  }

  if samples.size < 2 { fail :too_few_samples }
  Road(id, from, to, samples)
}

fn read_id(edit scanner: Scanner) -> Id fails Problem {
  _ = scanner.start_word()
  scanner.finish_word().parse_digits(10) else fail :bad_id
}

inline fn read_sample(edit scanner: Scanner) -> Point fails Problem {
  claim if succeeds {
    is_sample_height(result.height) and scanner.at > old scanner.at
  }

  distance = read_millimetres(edit scanner, max_distance, :bad_distance)
  if distance < 0 { fail :bad_distance }
  if not scanner.accept(':') { fail :bad_sample }
  height = read_millimetres(edit scanner, max_sample_height, :bad_height)
  if not scanner.is_at_word_end() { fail :bad_sample }
  Point { distance: u32(distance), height: i32(height) }
}

// Reads a number of metres. It fails with `out_of_range` beyond the limit, on either side.
inline fn read_millimetres(edit scanner: Scanner, limit: Int, out_of_range: Problem) -> Int
    fails Problem {
  scanner.thousandths(limit) catch e {
    fail match e {
      :malformed => Problem.bad_sample
      :too_precise => Problem.too_precise
      :out_of_range => out_of_range
    }
  }
}
