// Reads the height samples. Each line is one road, with its distances and heights in metres:
//
//   ROAD FROM TO DISTANCE:HEIGHT DISTANCE:HEIGHT …
import parallel
import ./terrain { Point, is_sample_height, is_surveyed, max_distance, max_sample_height }

pub type Id = Int where it >= 0

// `from` and `to` are the ids of junctions, and are the same for a road that's a loop.
pub type Road {
  pub readonly id: Id,
  pub readonly from: Id,
  pub readonly to: Id,
  pub readonly samples: List<Point>,
} where samples.size >= 2
  claim is_surveyed(@samples)

pub fn Road.new(id: Id, from: Id, to: Id, take samples: List<Point>) -> Road {
  proved require is_surveyed(samples)

  Road { id, from, to, samples }
}

// Whether the roads are in order of their ids, and none is given twice.
pub spec fn roads_in_order(roads: [Road]) -> Bool {
  every i in 1..roads.size { roads[i - 1].id < roads[i].id }
}

pub table Problem | message: Str {
  lone_cr         | "a line has to end with LF or CR LF, not a lone CR"
  cut_short       | "this line has no line ending, so the input may have been cut short"
  bad_id          | "expected the ids of a road and its two junctions, each from 0 to 2^63 - 1"
  bad_sample      | "expected DISTANCE:HEIGHT, as in 25:103.4"
  too_precise     | "a number can't be finer than a millimetre"
  bad_distance    | "a distance has to be from 0 to 4000000 m"
  bad_height      | "a height has to be from -100000 to 100000 m"
  late_start      | "a road's first sample has to be at distance 0"
  out_of_order    | "each sample has to be farther along than the one before"
  too_few_samples | "a road needs a sample at each end"
}

pub data BadLine { line: Int, column: Int, problem: Problem }
pub data RepeatedRoad { id: Id }
pub data NoRoads {}

BadLine is Shown {
  fn text(self) -> Text { "line {@line}, column {@column}: {@problem.message}" }
}

RepeatedRoad is Shown {
  fn text(self) -> Text { "road {@id} is given more than once" }
}

NoRoads is Shown {
  fn text(self) -> Text { "the input has no roads" }
}

// Takes the input a batch of lines at a time, so that its text is never all in memory.
pub type Parser { pub readonly roads: List<Road> = [], lines_read: Int = 0 }
  claim @roads.size <= @lines_read

pub fn Parser.new() -> Parser { Parser {} }

// A batch that stops partway through a line is refused as cut short, unless an earlier line is bad.
pub fn Parser.add_lines(edit self, batch: [u8]) fails BadLine {
  // Only an empty batch, or a byte order mark before any road, is accepted without a line ending.
  claim if succeeds and batch.last() != '\n' {
    @roads == old @roads and (batch.is_empty() or @roads.is_empty())
  }

  text = if @lines_read == 0 { without_byte_order_mark(batch) } else { batch }
  ended = end_of_whole_lines(text)
  lines = text[..ended].lines()
  first_line = @lines_read + 1
  parsed = parallel.filled_by(lines.size, i => parse_line(lines[i], first_line + i))
  for road in take parsed {
    if take road is some(found) { @roads.push(found) }
  }

  @lines_read += lines.size
  refuse_unended(text[ended..], @lines_read + 1)
}

// Returns the roads in order of their ids.
pub fn Parser.finish(take self) -> List<Road> fails NoRoads | RepeatedRoad {
  claim never panics
  claim (fails NoRoads) == (old @roads).is_empty()
  claim if succeeds {
    is_permutation(result, old @roads) and roads_in_order(result)
  }

  if @roads.is_empty() { fail NoRoads {} }
  var roads = take @roads
  roads.sort_by_int(road => road.id)
  for i in 1..roads.size {
    if roads[i].id == roads[i - 1].id { fail RepeatedRoad { id: roads[i].id } }
  }

  roads
}

// Reads another kind of input by a survey's rules for comments, spacing and line endings. `handle`
// is given the number and the words of each line that has any.
pub fn each_line<E>(input: [u8], handle: fn(Int, [[u8]]) fails E) fails BadLine | E {
  text = without_byte_order_mark(input)
  ended = end_of_whole_lines(text)
  lines = text[..ended].lines()
  for i, line in lines {
    var scanner = Scanner.of(line, i + 1), words = List<[u8]>()
    while scanner.start_word() { words.push(scanner.finish_word()) }
    if not words.is_empty() { handle(i + 1, words) }
  }

  refuse_unended(text[ended..], lines.size + 1)
}

// Reads a number that's written as a survey's are, and returns its thousandths. Returns none if
// the word is anything else, or they aren't from 0 to the limit.
pub fn parse_thousandths(word: [u8], limit: Size) -> Int? {
  claim if result is some(count) { 0 <= count <= limit }

  var scanner = Scanner { text: word }
  count = scanner.millimetres(limit, :bad_sample) catch _ { return none }
  if count >= 0 and scanner.at == word.size { count } else { none }
}

const byte_order_mark: [u8] = [0xef, 0xbb, 0xbf]

fn without_byte_order_mark(text: [u8]) -> [u8] { text.strip_prefix(byte_order_mark) else text }

fn end_of_whole_lines(text: [u8]) -> Size {
  if text.find_last('\n') is some(line_end) { line_end + 1 } else { 0 }
}

// What's left of a line may read as a different road, or have a mistake that the cut made.
fn refuse_unended(rest: [u8], number: Int) fails BadLine {
  if not rest.is_empty() {
    refuse_lone_cr(rest, number)
    fail BadLine { line: number, column: rest.size + 1, problem: :cut_short }
  }
}

// Returns none for a line that's blank, or is only a comment.
fn parse_line(line: [u8], number: Int) -> Road? fails BadLine {
  claim never panics
  claim terminates

  var scanner = Scanner.of(line, number)
  if not scanner.start_word() { return none }
  scanner.road() catch problem {
    fail BadLine { line: number, column: scanner.word_start + 1, problem }
  }
}

// An editor would start a new line there, so a comment mustn't run on over the roads after it.
fn refuse_lone_cr(line: [u8], number: Int) fails BadLine {
  if line.find('\r') is some(at) {
    fail BadLine { line: number, column: at + 1, problem: :lone_cr }
  }
}

type Scanner { text: [u8], at: Size = 0, word_start: Size = 0 }

// Scans the part of the line that's before any comment.
fn Scanner.of(line: [u8], number: Int) -> Scanner fails BadLine {
  refuse_lone_cr(line, number)
  Scanner { text: line[..line.find_or_end('#')] }
}

fn Scanner.road(edit self) -> Road fails Problem {
  id = @id()
  from = @id()
  to = @id()
  var samples = List<Point>()
  samples.reserve(@text.count(byte => byte == ':'))
  while @start_word() {
    decreases max(@text.size - @at, 0)

    sample = @sample()
    if samples.last() is some(previous) {
      if sample.distance <= previous.distance { fail :out_of_order }
    } else if sample.distance != 0 {
      fail :late_start
    }

    samples.push(sample)
  }

  if samples.size < 2 { fail :too_few_samples }
  Road(id, from, to, samples)
}

fn Scanner.id(edit self) -> Id fails Problem {
  _ = @start_word()
  @finish_word().parse_digits(10) else fail :bad_id
}

inline fn Scanner.sample(edit self) -> Point fails Problem {
  claim if succeeds { is_sample_height(result.height) and @at > old @at }

  distance = @millimetres(max_distance, :bad_distance)
  if distance < 0 { fail :bad_distance }
  if not @accept(':') { fail :bad_sample }
  height = @millimetres(max_sample_height, :bad_height)
  if not @is_at_word_end() { fail :bad_sample }
  Point { distance: u32(distance), height: i32(height) }
}

// Reads a number of metres, exactly. It fails with `out_of_range` beyond the limit, on either side.
inline fn Scanner.millimetres(edit self, limit: Int, out_of_range: Problem) -> Int fails Problem {
  claim if succeeds { -limit <= result <= limit and @at > old @at }

  is_negative = @accept('-')
  var metres = @digit() else fail :bad_sample
  while @digit() is some(digit) {
    metres = 10 * metres + digit
    if metres > limit { fail out_of_range }
  }

  var size = 1000 * metres
  if @accept('.') {
    size += 100 * (@digit() else fail :bad_sample)
    if @digit() is some(digit) { size += 10 * digit }
    if @digit() is some(digit) { size += digit }
    while @digit() is some(digit) {
      if digit != 0 { fail :too_precise }
    }
  }

  if size > limit { fail out_of_range }
  if is_negative { -size } else { size }
}

inline fn Scanner.digit(edit self) -> Int? {
  byte = try @text.get(@at)
  if not byte.is_digit() { return none }
  @at += 1
  Int(byte - '0')
}

inline fn Scanner.accept(edit self, byte: u8) -> Bool {
  if @text.get(@at) != byte { return false }
  @at += 1
  true
}

// Moves to the next word, and returns false if there's none.
inline fn Scanner.start_word(edit self) -> Bool {
  while @at < @text.size and is_blank(@text[@at]) { @at += 1 }
  @word_start = @at
  @at < @text.size
}

// Moves to the end of the word that was started, and returns it.
inline fn Scanner.finish_word(edit self) -> [u8] {
  while not @is_at_word_end() { @at += 1 }
  @text[@word_start..@at]
}

inline fn Scanner.is_at_word_end(self) -> Bool { @at >= @text.size or is_blank(@text[@at]) }

inline fn is_blank(byte: u8) -> Bool { byte == ' ' or byte == '\t' }
