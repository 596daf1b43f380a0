import ./made_up { AnyDistance, AnyHeight, parse }

fn point(distance: u32, height: i32) -> Point { Point { distance, height } }

test "roads are read exactly, and put in order" {
  text =
    "\u{feff}# two roads\r\n9 1 2 0:-3.5 12.001:4 # a comment\r\n\n  7\t2 2  0.0:0.25 8:1.23400 \n"
  expect parse(text) == [
    Road { id: 7, from: 2, to: 2, samples: [point(0, 250), point(8000, 1234)] },
    Road { id: 9, from: 1, to: 2, samples: [point(0, -3500), point(12_001, 4000)] },
  ]

  expect parse("") fails NoRoads {}
}

test "the largest numbers are accepted" {
  [road] = parse("9223372036854775807 0 0 0:-100000 4000000:100000\n") else panic("one road")
  expect road.id == Int.max_value()
  expect road.samples == [point(0, -100_000_000), point(4_000_000_000, 100_000_000)]
}

fn problem_in(line: Str) -> (Int, Problem)? {
  _ = parse_line(line, 1) catch BadLine(e) { return (e.column, e.problem) }
  none
}

test problem_in {
  "1 2"                                 => (4, :bad_id)
  "1 2 x 0:0 1:0"                       => (5, :bad_id)
  "-1 2 3 0:0 1:0"                      => (1, :bad_id)
  "9223372036854775808 2 3 0:0 1:0"     => (1, :bad_id)
  "1 2 0:0 1:0"                         => (5, :bad_id)
  "1 2 3"                               => (6, :too_few_samples)
  "1 2 3 0:5"                           => (10, :too_few_samples)
  "1 2 3 1:5 2:5"                       => (7, :late_start)
  "1 2 3 0:5 2:5 2:6"                   => (15, :out_of_order)
  "1 2 3 0:5 2:5 1:6"                   => (15, :out_of_order)
  "1 2 3 0:5 2"                         => (11, :bad_sample)
  "1 2 3 0:5 2:"                        => (11, :bad_sample)
  "1 2 3 0:5 2:5."                      => (11, :bad_sample)
  "1 2 3 0:5 2:1e3"                     => (11, :bad_sample)
  "1 2 3 0:5 2:5:6"                     => (11, :bad_sample)
  "1 2 3 0:5 2.0001:5"                  => (11, :too_precise)
  "1 2 3 0:5 -2:5"                      => (11, :bad_distance)
  "1 2 3 0:5 4000000.001:5"             => (11, :bad_distance)
  "1 2 3 0:5 99999999999999999999999:5" => (11, :bad_distance)
  "1 2 3 0:5 2:100000.001"              => (11, :bad_height)
  "1 2 3 0:5 2:-100000.001"             => (11, :bad_height)
}

test "lines are counted across batches, and the first bad one is reported" {
  var parser = Parser()
  parser.add_lines("1 1 2 0:0 1:0\n\n")
  expect parser.add_lines("# fine\nbad\nworse\n") fails BadLine { line: 4, .. }
}

test "a byte order mark isn't part of an unended first line, unless it's cut too" {
  expect parse("\u{feff}1 2") fails BadEnding { line: 1, column: 4, problem: :cut_short }
  expect parse([0xef, 0xbb]) fails BadEnding { line: 1, column: 3, problem: :cut_short }
}

test "a road can't be given twice" {
  expect parse("5 1 2 0:0 1:0\n6 1 2 0:0 1:0\n5 3 4 0:0 1:0\n") fails RepeatedRoad { id: 5 }
}

type Metres = Decimal(3)

test "any sample is read back to the millimetre" (distance: AnyDistance, height: AnyHeight) {
  long = "{Metres.units(distance)}:{Metres.units(height)}"
  short = long.split(':').map(number => number.without_trailing_zeros()).join(":")
  expect parse("1 2 3 0:0 {each(long, short)}\n")[0].samples[1] == point(u32(distance), i32(height))
}

table Ending | text: Str {
  lf         | "\n"
  cr_lf      | "\r\n"
  cr         | "\r"
}

data DrawnLine { has_road: Bool, comment: Text?, ending: Ending }

test "every road that an editor would show is read, or the input is refused" (
  lines: List<DrawnLine>,
) {
  var text = "", ids = List<Int>()
  for id, line in lines {
    if line.has_road {
      text.add("{id} 1 2 0:0 1:0")
      ids.push(id)
    }

    if line.comment is some(words) { text.add("#{words.replace("\r", "").replace("\n", "")}") }
    text.add(line.ending.text)
  }

  roads = parse(text) catch e {
    match e {
      NoRoads(_) => expect ids.is_empty()
      else => expect lines.any(line => line.ending is :cr)
    }

    return
  }

  expect roads.map(road => Int(road.id)) == ids
}
