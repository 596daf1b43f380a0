import ./made_up { network_from }

// Junctions 10, 11 and 12 are at positions 0, 1 and 2, and so are roads 1, 2 and 4.
fn small_network() -> Network {
  network_from("1 10 11 0:0 9:1\n2 12 11 0:0 9:1\n4 12 12 0:0 9:0\n")
}

fn driven(line: Int, road: Size, is_backward: Bool, junction: Size) -> Step {
  Step { line, action: :drive(Leg { road, is_backward }), junction }
}

test "a road is driven from the end that the truck is at, and a loop is driven forward" {
  text = "# out and back\nstart 10\ncharge 0\n\nroad 1\nroad 2\nroad 4\ncharge 100000000\nroad 2\n"
  expect read(text, small_network()) == [
    Step { line: 3, action: :charge(0), junction: 0 },
    driven(5, 0, false, 1),
    driven(6, 1, true, 2),
    driven(7, 2, false, 2),
    Step { line: 8, action: :charge(100_000_000_000), junction: 2 },
    driven(9, 1, false, 1),
  ]
}

fn mistake_in(text: Str) -> (Int, Problem)? {
  _ = read(text, small_network()) catch BadStep(e) { return (e.line, e.problem) }
  none
}

test mistake_in {
  "start\n"                              => (1, :malformed)
  "start 10 11\n"                        => (1, :malformed)
  "start 10\nRoad 1\n"                   => (2, :malformed)
  "start -10\n"                          => (1, :bad_id)
  "start 10\nroad 9223372036854775808\n" => (2, :bad_id)
  "start 10\ncharge -1\n"                => (2, :bad_charge)
  "start 10\ncharge 0.0001\n"            => (2, :bad_charge)
  "start 10\ncharge 100000000.001\n"     => (2, :bad_charge)
  "\nroad 1\nstart 10\n"                 => (2, :not_started)
  "charge 5\nstart 10\nroad 1\n"         => (1, :not_started)
  "start 10\nstart 10\n"                 => (2, :started_again)
  "start 10\nroad 1\nstart 11\n"         => (3, :started_again)
  "start 9\n"                            => (1, :no_such_junction(9))
  "start 13\n"                           => (1, :no_such_junction(13))
  "start 12\nroad 0\n"                   => (2, :no_such_road(0))
  "start 12\nroad 3\n"                   => (2, :no_such_road(3))
  "start 12\nroad 5\n"                   => (2, :no_such_road(5))
  "start 10\nroad 1\nroad 4\n"           => (3, :out_of_reach(4, 11))
}

test "the first bad line is reported, whatever is wrong with a later one" {
  later = each("road 9\n", "nonsense\n", "# a\rb\n", "road 1")
  expect mistake_in("start 10\nroad 2\n{later}") == (2, :out_of_reach(2, 10))
  expect read("start 10\n#\r \nroad 2\n", small_network()) fails BadEnding {
    line: 2,
    problem: :lone_cr,
    ..,
  }
}

test "an unended last line is cut short, whatever it says" {
  last = each("road 1", "road 9", "ro", "# the dep", " ")
  expect read("start 10\n{last}", small_network()) fails BadEnding {
    line: 2,
    problem: :cut_short,
    ..,
  }
}

test "a trip needs a road" {
  text = each("", "# nothing\n", "start 10\n", "start 10\ncharge 5\n")
  expect read(text, small_network()) fails NoRoads {}
}
