// These tests run the real main on a simulated machine.
import codec
import server/scenarios {
  CommandResult, check_all_or_nothing, check_concurrent, run_command, read_file, read_file_bytes,
  write_file,
}

const triangle = """
  # A rolling road, a climb with a dip in it, and a long way back down.
  1 10 11  0:100.02 100:100.6 200:100.1 300:100.8 400:100.2 500.25:100.53
  2 11 12  0:100.47 150:106.5 200:106.1 300:112.3 600:112.94
  3 12 10  0:112.9 400:108.1 800:104.4 1200:99.98

  """

const lorry = "--flat 1000 --climb 125 --regen 75"

const heading = "road,length_m,samples,breakpoints,hidden_climb_m,"
  + "forward_wh,forward_extra_wh,backward_wh,backward_extra_wh\n"

fn with_tool(scene: fn()) {
  scenarios.run(main, autostart: false, files: [("roads", triangle)], scene)
}

fn refused(exit_code: Int, message: Str) -> CommandResult {
  CommandResult { exit_code, stderr: "roadclimb: {message}\n" }
}

const not_a_network = "--out would overwrite a file that isn't a compressed road network"

// By hand, road 1's samples climb 1.61 m and descend 1.1 m, for 619 Wh forward and 517 Wh back.
// It's stored as a rise of 0.5 m with 1.2 m of hills.
const rows = """
  1,500.250,6,2,1.200,622.750,3.750,522.750,5.750
  2,600.000,5,5,0.200,2180.000,1.250,-300.000,15.250
  3,1200.000,4,2,0.100,237.500,6.500,2817.500,2.500

  """

const summary = """
  3 roads and 3 junctions in 58 bytes, with 9 breakpoints for 15 samples
  forward: 3040.250 Wh, which is 11.500 Wh more than the samples give
  backward: 3040.250 Wh, which is 23.500 Wh more than the samples give
  largest change at a junction: 0.040 m, to road 2 at junction 12

  """

test "pack reports each road in both directions" with scenarios {
  with_tool(() => {
    expected = CommandResult { stdout: heading + rows, stderr: summary }
    expect run_command("pack roads -o net {lorry}") == expected
    expect run_command("pack - -o piped {lorry}", input: triangle) == expected
    expect read_file_bytes("net")?.size == 58 and read_file_bytes("piped") == read_file_bytes("net")
  })
}

fn summary_of(roads: Str, options: Str = lorry) -> List<Text> {
  run_command("pack - -o net {options}", input: roads).stderr.lines().map(line => copy line)
}

test "the summary names the first of the ends that moved farthest, up or down" with scenarios {
  with_tool(() => {
    expect summary_of("2 7 8 0:3 9:0\n1 9 7 0:0 9:1\n3 7 6 0:2 9:0\n")[3]
      == "largest change at a junction: 1.000 m, to road 1 at junction 7"
    expect summary_of("2 7 8 0:3.5 9:0\n1 9 7 0:0 9:1\n3 7 6 0:2 9:0\n")[3]
      == "largest change at a junction: 1.500 m, to road 2 at junction 7"
    expect summary_of("1 7 8 0:0.04 9:0.06\n")[3]
      == "largest change at a junction: 0.040 m, to road 1 at junction 7"
    expect summary_of("1 7 8 0:0 9:0.1\n").size == 3
  })
}

test "a total is rounded once, and not for each road" with scenarios {
  with_tool(() => {
    // Each road takes 0.0004 Wh, which its row gives as 0.001.
    roads = "1 1 2 0:0 0.4:0\n2 2 3 0:0 0.4:0\n3 3 4 0:0 0.4:0\n"
    expect summary_of(roads, "--flat 1 --climb 2 --regen 1")[1]
      == "forward: 0.002 Wh, which is 0.000 Wh more than the samples give"
  })
}

test "at the finest precision, no estimate changes" with scenarios {
  with_tool(() => {
    road = "1 1 2 0:0 1:0.001 2:0 3:5.123 4:0\n"
    result = run_command("pack - -o net {lorry} --step 0.001 --tolerance 0.001", input: road)
    expect result.stdout == heading + "1,4.000,5,4,0.001,260.200,0.000,260.200,0.000\n"
  })
}

test "a step of twice the tolerance can give a larger file" with scenarios {
  with_tool(() => {
    road = "1 1 2 0:101.1 100:100.9 200:100.9 300:101.1\n"
    result = run_command("pack - -o /dev/null {lorry}", input: road)
    expect result.exit_code == 0 and result.stderr.contains(" in 41 bytes,")
    expect result.stdout == heading + "1,300.000,4,2,0.200,310.000,0.000,310.000,0.000\n"
    expect summary_of(road, "{lorry} --step 2")[0].contains(" in 47 bytes,")
  })
}

test "the most extreme road and truck" with scenarios {
  with_tool(() => {
    // Both ends are moved by 100 km, and a hill costs a thousandth of a watt-hour for each metre.
    road = "9223372036854775807 0 0 0:-100000 4000000:100000\n"
    truck = "--flat 100000 --climb 100000 --regen 99999.999"
    expect run_command("pack - -o net {truck}", input: road).stdout
      == heading
        + "9223372036854775807,4000000.000,2,2,20000000000000.000,"
        + "20400000000.000,0.000,20400000000.000,39999999800.000\n"
  })
}

test "a mistake is explained, and the old network is kept" with scenarios {
  with_tool(() => {
    expect run_command("pack roads -o net {lorry} --step 1").exit_code == 0
    old_network = read_file_bytes("net")
    expect run_command("pack - -o net {lorry}", input: "\n1 2 3 0:5 9:high\n")
      == refused(1, "line 2, column 11: expected DISTANCE:HEIGHT, as in 25:103.4")
    expect run_command("pack - -o net {lorry}", input: triangle + triangle)
      == refused(1, "road 1 is given more than once")
    expect run_command("pack gone -o net {lorry}") == refused(2, `"gone": no such file or folder`)
    expect run_command("pack roads -o ./roads {lorry}") == refused(2, not_a_network)
    expect run_command("pack roads -o net --flat 1 --climb 5 --regen 5")
      == refused(2, "--regen has to be less than --climb (see --help)")
    expect run_command("pack roads -o net {lorry} --step 2.001")
      == refused(2, "--step can't be more than twice --tolerance (see --help)")
    expect run_command("pack roads -o net {lorry} --step 0")
      == refused(2, "--step: has to be from 0.001 to 100000 (see --help)")
    expect read_file_bytes("net") == old_network
  })
}

test "nothing is reported if the network can't be saved" with scenarios {
  with_tool(() => {
    expect run_command("pack roads -o gone/net {lorry}")
      == refused(3, `"gone/net": no such file or folder`)
  })
}

test "whatever fails, the file is the old network or the new one" with scenarios {
  with_tool(() => {
    expect run_command("pack roads -o net {lorry} --step 1").exit_code == 0
    check_all_or_nothing("pack roads -o net {lorry}")
  })
}

test "two runs at once act as if one ran after the other" with scenarios {
  with_tool(
    () => check_concurrent("pack roads -o net {lorry}", "pack roads -o net {lorry} --step 1")
  )
}

const listing = """
  truck flat 1000.000 climb 125.000 regen 75.000
  step 0.100
  junction 10 100.000
  junction 11 100.500
  junction 12 112.900
  road 1 10 11 forward 622.750 backward 522.750 0.000:100.000 ~1.200 500.250:100.500
  road 2 11 12 forward 2180.000 backward -300.000 0.000:100.500 150.000:106.500 200.000:106.100 300.000:112.300 ~0.200 600.000:112.900
  road 3 12 10 forward 237.500 backward 2817.500 0.000:112.900 ~0.100 1200.000:100.000

  """

test "unpack lists the network, with the energies that pack reported" with scenarios {
  with_tool(() => {
    expect run_command("pack roads -o net {lorry}").exit_code == 0
    file = read_file_bytes("net") else panic("pack wrote it")
    expect run_command("unpack net") == CommandResult { stdout: listing }
    expect run_command("unpack -", input: file) == CommandResult { stdout: listing }

    write_file("short", file[..file.size - 1])
    expect run_command("unpack short")
      == refused(1, "can't unpack short: it's damaged or incomplete, as its checksum is wrong")
    expect run_command("unpack roads")
      == refused(1, "can't unpack roads: it isn't a compressed road network")
    expect run_command("unpack gone") == refused(2, `"gone": no such file or folder`)
  })
}

// An earlier version of pack saved this for empty input.
const empty_network = "5243503100e00800843800280e00dd791baa1ef1"

test "an old network with no roads can be unpacked and replaced" with scenarios {
  with_tool(() => {
    write_file("net", codec.from_hex(empty_network) else panic("it's hex"))
    expect run_command("unpack net")
      == CommandResult { stdout: "truck flat 1000.000 climb 125.000 regen 75.000\nstep 0.100\n" }

    expect run_command("pack roads -o net {lorry}").exit_code == 0
    expect run_command("unpack net") == CommandResult { stdout: listing }
  })
}

test "an empty file or a network is replaced, even a damaged one, and no other file is"
    with scenarios {
  with_tool(() => {
    before = each("", "RCP1", "RCP1 and damage")
    write_file("net", before)
    expect run_command("pack roads -o net {lorry}").exit_code == 0
    expect run_command("unpack net") == CommandResult { stdout: listing }

    other = each("\n", "RCP", "RCP2 is a later format", heading)
    write_file("other", other)
    expect run_command("pack roads -o other {lorry}") == refused(2, not_a_network)
    expect read_file("other") == other
  })
}

test "samples that come through a pipe aren't written over" with scenarios {
  with_tool(() => {
    result = run_command("pack - -o roads {lorry}", input: triangle)
    expect read_file_bytes("roads") == copy triangle.bytes
    expect result == refused(2, not_a_network)
  })
}

type Preamble = nothing | comment | blank_line | byte_order_mark | column_names
type Delivery = by_name | by_another_name | from_a_copy | through_a_pipe | last_line_through_a_pipe

test "no file of samples is written over, however pack is given them" (
  preamble: Preamble,
  heights: List<i16>,
  delivery: Delivery,
) with scenarios {
  lines = List.filled_by(heights.size, i => "{i} {i} {i + 1} 0:0 50:{heights[i]}\n")
  last_line = "{heights.size} 0 1 0:0 50:0\n"
  start = match preamble {
    :nothing => ""
    :comment => "# RCP1\n"
    :blank_line => "\r\n"
    :byte_order_mark => "\u{feff}"
    :column_names => "road from to samples\n"
  }

  samples = "{start}{lines.join("")}{last_line}"
  with_tool(() => {
    write_file("only", samples)
    write_file("copy", samples)
    result = match delivery {
      :by_name => run_command("pack only -o only {lorry}")
      :by_another_name => run_command("pack only -o ./only {lorry}")
      :from_a_copy => run_command("pack copy -o only {lorry}")
      :through_a_pipe => run_command("pack - -o only {lorry}", input: samples)
      :last_line_through_a_pipe => run_command("pack - -o only {lorry}", input: last_line)
    }

    expect read_file("only") == samples
    expect result.exit_code != 0 and result.stdout == ""
  })
}

test "roads aren't lost in a comment that ends with a lone CR" with scenarios {
  with_tool(() => {
    result = run_command("pack - -o net {lorry}", input: "# roads\r1 10 11 0:5 100:9\r")
    expect result
      == refused(1, "line 1, column 8: a line has to end with LF or CR LF, not a lone CR")
    expect read_file_bytes("net") is none
  })
}

fn cut_short(line: Int, column: Int) -> CommandResult {
  problem = "this line has no line ending, so the input may have been cut short"
  refused(1, "line {line}, column {column}: {problem}")
}

fn lone_cr(line: Int, column: Int) -> CommandResult {
  refused(1, "line {line}, column {column}: a line has to end with LF or CR LF, not a lone CR")
}

const one_climb = "1 1 2 0:100 100:105.5\n"

const one_climb_listing = """
  truck flat 1000.000 climb 125.000 regen 75.000
  step 0.100
  junction 1 100.000
  junction 2 105.500
  road 1 1 2 forward 787.500 backward -312.500 0.000:100.000 100.000:105.500

  """

test "a climb that's cut off isn't saved as a descent" with scenarios {
  with_tool(() => {
    expect run_command("pack - -o net {lorry}", input: one_climb).stdout
      == heading + "1,100.000,2,2,0.000,787.500,0.000,-312.500,0.000\n"
    expect run_command("pack - -o net {lorry}", input: "1 1 2 0:100 100:10") == cut_short(1, 19)
    expect run_command("unpack net") == CommandResult { stdout: one_climb_listing }
  })
}

fn no_roads() -> CommandResult { refused(1, "the input has no roads") }

test "input with no roads doesn't empty the network" with scenarios {
  with_tool(() => {
    expect run_command("pack - -o net {lorry}", input: one_climb).exit_code == 0
    input = each("", "# ROAD FROM TO  DISTANCE:HEIGHT\n\n", "\u{feff}")
    write_file("survey", input)
    expect run_command("pack - -o net {lorry}", input: input) == no_roads()
    expect run_command("pack survey -o net {lorry}") == no_roads()
    expect run_command("unpack net") == CommandResult { stdout: one_climb_listing }
  })
}

test "an unended line is reported after an earlier mistake, and before a repeated id"
    with scenarios {
  with_tool(() => {
    write_file("comment", "1 1 2 0:100 100:105.5\r\n# the north dep")
    expect run_command("pack comment -o net {lorry}") == cut_short(2, 16)
    expect run_command("pack - -o net {lorry}", input: one_climb + "2 2 3 0:105.5 40:")
      == cut_short(2, 18)
    expect run_command("pack - -o net {lorry}", input: "1 1 2 0:0 x\n2 2 3 0:8 100:8")
      == refused(1, "line 1, column 11: expected DISTANCE:HEIGHT, as in 25:103.4")
    expect run_command("pack - -o net {lorry}", input: one_climb + one_climb + " ")
      == cut_short(3, 2)
    expect run_command("pack - -o net {lorry}", input: one_climb + "x # a\rb") == lone_cr(2, 6)
    expect read_file_bytes("net") is none
  })
}

type LineKind = road | road_and_comment | comment | spaces | empty
data SurveyLine { kind: LineKind, ends_with_cr_lf: Bool }
type SurveyLines = List<SurveyLine> where it.size <= 4

// Each road is the same climb, and has its line's number for an id.
fn SurveyLine.text(self, number: Int) -> Text {
  road = "{number} 1 2 0:100 100:105.5"
  words: Text = match @kind {
    :road => road
    :road_and_comment => "{road} # é"
    :comment => "# é"
    :spaces => " \t"
    :empty => ""
  }

  words + if @ends_with_cr_lf { "\r\n" } else { "\n" }
}

// Packs the input from a pipe or a file, and expects that a refusal leaves every file as it was.
fn pack_or_keep(input: [u8], is_piped: Bool, out: Str) -> CommandResult {
  before = read_file_bytes(out)
  write_file("survey", input)
  result = if is_piped {
    run_command("pack - -o {out} {lorry}", input: input)
  } else {
    run_command("pack survey -o {out} {lorry}")
  }

  if result.exit_code != 0 { expect read_file_bytes(out) == before }
  result
}

test "a survey is packed only if it has a road and stops just after a line ending" (
  lines: SurveyLines,
  is_piped: Bool,
  has_network: Bool,
) with scenarios {
  with_tool(() => {
    if has_network {
      expect run_command("pack roads -o net {lorry}").exit_code == 0
    }

    expect pack_or_keep("", is_piped, "net") == no_roads()

    var whole_lines = "", whole_rows = ""
    for index, line in lines {
      number = index + 1
      text = line.text(number)
      for size in 1..text.size {
        result = pack_or_keep(concat([whole_lines, text.bytes[..size]]), is_piped, "net")
        if text[size - 1] == '\r' {
          expect result == lone_cr(number, size)
        } else {
          expect result == cut_short(number, size + 1)
        }
      }

      whole_lines.add(text)
      if line.kind is :road | :road_and_comment {
        whole_rows.add("{number},100.000,2,2,0.000,787.500,0.000,-312.500,0.000\n")
      }

      if whole_rows.is_empty() {
        expect pack_or_keep(whole_lines, is_piped, "net") == no_roads()
      } else {
        result = pack_or_keep(whole_lines, is_piped, "shorter")
        expect result.exit_code == 0 and result.stdout == heading + whole_rows
      }
    }
  })
}

// A hill, a long slope up to its far side, and a loop round the yard at the bottom of that.
const hill_and_yard = """
  1 10 11 0:100 1000:140 2000:110
  2 12 11 0:10 3000:110
  3 12 12 0:10 100:10.5 200.001:10

  """

const hill_and_yard_rows = """
  1,2000.000,3,3,0.000,5150.000,0.000,3150.000,0.000
  2,3000.000,2,2,0.000,16100.000,0.000,-3900.000,0.000
  3,200.001,3,2,0.500,265.002,0.000,265.002,0.000

  """

fn with_network(scene: fn()) {
  with_tool(() => {
    packed = run_command("pack - -o net --flat 1200 --climb 125 --regen 75", input: hill_and_yard)
    expect packed.exit_code == 0 and packed.stdout == heading + hill_and_yard_rows
    scene()
  })
}

fn run_trip(text: Str, options: Str = "--battery 100000 --charge 20000") -> CommandResult {
  run_command("drive net - {options}", input: text)
}

fn trip_report(exit_code: Int, trip_rows: [Str], verdict: [Str]) -> CommandResult {
  CommandResult {
    exit_code,
    stdout: "road,junction,distance_m,lowest_wh,charge_wh\n{trip_rows.join("\n")}\n",
    stderr: "{verdict.join("\n")}\n",
  }
}

test "drive prints the charge along a trip, whichever input is piped" with scenarios {
  with_network(() => {
    text = "# over the hill and round the yard\nstart 10\n\nroad 1\nroad 2  # downhill\nroad 3\n"
    expected = trip_report(
      0,
      [
        "1,11,2000.000,12600.000,14850.000", "2,12,5000.000,11250.000,18750.000",
        "3,12,5200.001,18447.498,18484.998",
      ],
      ["lowest charge: 11250.000 Wh, on road 2", "needs 8750.000 Wh at the start"],
    )

    write_file("trip", text)
    file = read_file_bytes("net") else panic("pack wrote it")
    expect run_command("drive net trip --battery 100000 --charge 20000") == expected
    expect run_command("drive - trip --battery 100000 --charge 20000", input: file) == expected
    expect run_trip(text) == expected
    expect read_file_bytes("net") == file and read_file("trip") == text
  })
}

test "a full battery recovers nothing, and a trip may reach its reserve" with scenarios {
  with_network(() => {
    expect run_trip("start 11\nroad 2\nroad 2\n", "--battery 20000 --charge 20000 --reserve 300")
      == trip_report(
        0,
        ["2,12,3000.000,16400.000,16400.000", "2,11,6000.000,300.000,300.000"],
        ["lowest charge: 300.000 Wh, on road 2", "needs 12500.000 Wh at the start"],
      )
  })
}

test "a trip that fails is printed in full, and its first failing road is named" with scenarios {
  with_network(() => {
    expect run_trip("start 10\nroad 1\nroad 2\n", "--battery 100000 --charge 7000") == trip_report(
      4,
      ["1,11,2000.000,-400.000,1850.000", "2,12,5000.000,-1750.000,5750.000"],
      [
        "lowest charge: -1750.000 Wh, on road 2",
        "needs 8750.000 Wh at the start",
        "below the reserve on road 1, line 2",
      ],
    )
  })
}

test "a stop fills the battery, and the charge that's needed is just enough" with scenarios {
  with_network(() => {
    text = "start 12\nroad 3\ncharge 50000\nroad 2\n"
    expect run_trip(text, "--battery 20000 --charge 1302.502 --reserve 1000") == trip_report(
      0,
      [
        "3,12,200.001,1000.000,1037.500", "charge,12,200.001,1037.500,20000.000",
        "2,11,3200.001,3900.000,3900.000",
      ],
      ["lowest charge: 1000.000 Wh, on road 3", "needs 1302.502 Wh at the start"],
    )

    expect run_trip(text, "--battery 20000 --charge 1302.501 --reserve 1000").exit_code == 4
  })
}

test "a battery may be too small for any start, and negative charges round down" with scenarios {
  with_network(() => {
    expect run_trip("start 12\nroad 3\ncharge 100\nroad 2\n", "--battery 16000 --charge 0")
      == trip_report(
        4,
        [
          "3,12,200.001,-302.502,-265.002", "charge,12,200.001,-265.002,-165.002",
          "2,11,3200.001,-16265.002,-16265.002",
        ],
        [
          "lowest charge: -16265.002 Wh, on road 2",
          "no starting charge is enough",
          "below the reserve on road 3, line 2",
        ],
      )
  })
}

test "a truck may start below its reserve if it charges before it drives" with scenarios {
  with_network(() => {
    expect run_trip("start 11\ncharge 5000\nroad 2\n", "--battery 20000 --charge 0 --reserve 1000")
      == trip_report(
        0,
        ["charge,11,0.000,0.000,5000.000", "2,12,3000.000,1400.000,8900.000"],
        ["lowest charge: 1400.000 Wh, on road 2", "needs 0.000 Wh at the start"],
      )
  })
}

test "a bad trip is refused by its first bad line, with no rows" with scenarios {
  with_network(() => {
    expect run_trip("start 10\nroad 1\nroad 3\nroad 9\n")
      == refused(1, "line 3: road 3 doesn't meet junction 11, where the truck is")
    expect run_trip("start 10\nroad 9\n") == refused(1, "line 2: the network has no road 9")
    expect run_trip("start 1\n") == refused(1, "line 1: the network has no junction 1")
    expect run_trip("road 1\n") == refused(1, "line 1: a trip has to begin with start JUNCTION")
    expect run_trip("start 10\nroad 1\nroad 2") == cut_short(3, 7)
    expect run_trip("start 10\nroad 1\r") == lone_cr(2, 7)
    expect run_trip("start 10\ncharge 5\n") == refused(1, "the trip has no roads")
  })
}

test "a damaged network is reported before anything about the trip" with scenarios {
  with_network(() => {
    file = read_file_bytes("net") else panic("pack wrote it")
    write_file("short", file[..file.size - 1])
    expect run_command("drive short {each("-", "gone")} --battery 1 --charge 1", input: "nonsense")
      == refused(1, "can't drive on short: it's damaged or incomplete, as its checksum is wrong")
    expect run_command("drive {each("net gone", "gone -")} --battery 1 --charge 1")
      == refused(2, `"gone": no such file or folder`)
  })
}

test "drive's options have to describe a battery" with scenarios {
  with_network(() => {
    text = "start 12\nroad 3\n"
    expect run_trip(text, "--battery 0 --charge 0")
      == refused(2, "--battery has to be more than 0 (see --help)")
    expect run_trip(text, "--battery 5 --charge 5.001")
      == refused(2, "--charge can't be more than --battery (see --help)")
    expect run_trip(text, "--battery 5 --charge 5 --reserve 5.001")
      == refused(2, "--reserve can't be more than --battery (see --help)")
    expect run_trip(text, "--battery 100000000.001 --charge 5")
      == refused(2, "--battery: has to be from 0 to 100000000 (see --help)")
    for options in [
      "--battery 5",
      "--charge 5",
      "--battery 5 --charge -1",
      "--battery 5 --charge 0.0001",
    ] {
      expect run_trip(text, options).exit_code == 2
    }

    expect run_trip(text, "--battery 100000000 --charge 100000000 --reserve 100000000").exit_code
      == 4
    expect run_command("drive - - --battery 5 --charge 5", input: text)
      == refused(2, "NETWORK and TRIP can't both be standard input")
  })
}

test "a hill fails on a charge that covers its total, and needs less caution once it's split"
    with scenarios {
  with_tool(() => {
    hill = "1 1 2 0:100 10000:700 20000:100\n2 1 3 0:100 10000:700\n3 3 2 0:700 10000:100\n"
    expect run_command("pack - -o net {lorry}", input: hill).exit_code == 0
    expect run_trip("start 1\nroad 1\n", "--battery 100000 --charge 50000").exit_code == 4

    full = "--battery 100000 --charge 100000"
    expect run_trip("start 1\nroad 1\n", full).stdout
      .ends_with("\n1,2,20000.000,5000.000,5000.000\n")
    expect run_trip("start 1\nroad 2\nroad 3\n", full).stdout
      .ends_with("\n3,2,20000.000,5000.000,50000.000\n")
  })
}

test "the most extreme road is driven exactly" with scenarios {
  with_tool(() => {
    // It hides 2 × 10^13 m of hills, so it costs 2 × 10^18 Wh and 4 × 10^8 Wh more for its length.
    id = "9223372036854775807"
    truck = "--flat 100000 --climb 100000 --regen 99999.999"
    expect run_command(
      "pack - -o net {truck}",
      input: "{id} 0 0 0:-100000 4000000:100000\n",
    ).exit_code == 0
    expect run_trip("start 0\nroad {id}\nroad {id}\n", "--battery 100000000 --charge 0")
      == trip_report(
        4,
        [
          "{id},0,4000000.000,-2000000000400000000.000,-2000000000300000000.000",
          "{id},0,8000000.000,-4000000000700000000.000,-2000000020700000000.000",
        ],
        [
          "lowest charge: -4000000000700000000.000 Wh, on road {id}",
          "no starting charge is enough",
          "below the reserve on road {id}, line 2",
        ],
      )
  })
}

test "an old network with no roads has nowhere to start" with scenarios {
  with_tool(() => {
    write_file("net", codec.from_hex(empty_network) else panic("it's hex"))
    expect run_trip("start 1\nroad 1\n") == refused(1, "line 1: the network has no junction 1")
  })
}

const hill_to_yard = "start 10\nroad 1\nroad 2\nroad 3\n"

test "a rate that's left out keeps the network's value" with scenarios {
  with_network(() => {
    expect run_trip(hill_to_yard, "--battery 100000 --charge 20000 --flat 1500") == trip_report(
      0,
      [
        "1,11,2000.000,12000.000,14250.000", "2,12,5000.000,9750.000,17250.000",
        "3,12,5200.001,16887.498,16924.998",
      ],
      ["lowest charge: 9750.000 Wh, on road 2", "needs 10250.000 Wh at the start"],
    )

    expect run_trip(hill_to_yard, "--battery 100000 --charge 11500 --reserve 500 --regen 0")
      == trip_report(
        4,
        [
          "1,11,2000.000,4100.000,4100.000", "2,12,5000.000,500.000,500.000",
          "3,12,5200.001,197.498,197.498",
        ],
        [
          "lowest charge: 197.498 Wh, on road 3",
          "needs 11802.502 Wh at the start",
          "below the reserve on road 3, line 4",
        ],
      )
  })
}

test "a trip is worked out for a heavier truck, or a lighter one" with scenarios {
  with_network(() => {
    heavy = "--flat 1600 --climb 200 --regen 120"
    expect run_trip(hill_to_yard, "--battery 100000 --charge 12000 {heavy}") == trip_report(
      4,
      [
        "1,11,2000.000,800.000,4400.000", "2,12,5000.000,-400.000,11600.000",
        "3,12,5200.001,11179.998,11239.998",
      ],
      [
        "lowest charge: -400.000 Wh, on road 2",
        "needs 12400.000 Wh at the start",
        "below the reserve on road 2, line 3",
      ],
    )

    light = "--flat 900.5 --climb 80.25 --regen 40.125"
    text = "start 12\nroad 2\ncharge 5000\nroad 1\nroad 1\n"
    expect run_trip(text, "--battery 15000 --charge 15000 --reserve 1000 {light}") == trip_report(
      0,
      [
        "2,11,3000.000,4273.500,4273.500", "charge,11,3000.000,4273.500,9273.500",
        "1,10,5000.000,5065.000,6670.000", "1,11,7000.000,1659.000,2862.750",
      ],
      ["lowest charge: 1659.000 Wh, on road 1", "needs 14341.000 Wh at the start"],
    )
  })
}

test "the network's own rates change nothing, and others last for one run" with scenarios {
  with_network(() => {
    (file, before) = (read_file_bytes("net"), run_trip(hill_to_yard))
    options = "--battery 100000 --charge 20000"
    expect run_trip(hill_to_yard, "{options} --flat 1 --climb 3 --regen 2") != before
    expect read_file_bytes("net") == file and run_trip(hill_to_yard) == before

    own = each("--flat 1200 --climb 125 --regen 75", "--flat=1.2e3", "--climb +125", "--regen 75.0")
    expect run_trip(hill_to_yard, "{options} {own}") == before
  })
}

test "a wrong rate is reported before anything about the trip" with scenarios {
  with_network(() => {
    write_file("bad", "start 10\nroad 9\n")
    write_file("good", hill_to_yard)
    command = "drive net {each("good", "bad", "gone")} --battery 100000 --charge 20000"
    for rate in ["--flat", "--climb", "--regen"] {
      for value in ["100000.001", "-0.001"] {
        expect run_command("{command} {rate} {value}")
          == refused(2, "{rate}: has to be from 0 to 100000 (see --help)")
      }
    }

    rule = "--regen has to be less than --climb"
    expect run_command("{command} --climb 5 --regen 5") == refused(2, "{rule} (see --help)")
    expect run_command("{command} --regen 125")
      == refused(2, "{rule}, but on this network they're 125.000 and 125.000")
    expect run_command("{command} --climb 74.999")
      == refused(2, "{rule}, but on this network they're 75.000 and 74.999")
  })
}

test "a rate is only compared with one that the truck really has" with scenarios {
  with_network(() => {
    rates = each(
      "--regen 124.999",
      "--climb 75.001",
      "--climb 0.001 --regen 0",
      "--flat 100000 --climb 100000 --regen 99999.999",
    )

    expect run_trip(hill_to_yard, "--battery 1e8 --charge 1e8 {rates}").exit_code == 0
  })
}

test "the charge that's needed may be less than the reserve" with scenarios {
  with_network(() => {
    text = "start 10\ncharge 9000\nroad 1\n"
    expect run_trip(text, "--battery 20000 --charge 500 --reserve 2000") == trip_report(
      0,
      ["charge,10,0.000,500.000,9500.000", "1,11,2000.000,2100.000,4350.000"],
      ["lowest charge: 2100.000 Wh, on road 1", "needs 400.000 Wh at the start"],
    )
  })
}

test "better regen gets nothing from a descent that rounding made up" with scenarios {
  with_tool(() => {
    // It's stored as a fall of 0.1 m with 0.2 m of hills. With either truck, the plain formula
    // would leave more than the samples do: 1005 Wh for 1002, and 1002.5 Wh for 1001.5.
    expect run_command("pack - -o net {lorry}", input: "1 1 2 0:100.06 1000:100.04\n").exit_code
      == 0
    expect run_trip("start 1\nroad 1\n", "--battery 5000 --charge 2000 --regen 100").stdout
      .ends_with("\n1,2,1000.000,975.000,997.500\n")
    expect run_trip("start 1\nroad 1\n", "--battery 5000 --charge 2000 --climb 100").stdout
      .ends_with("\n1,2,1000.000,980.000,998.000\n")
  })
}

test "a hill that looks real in the file may be level ground, so better regen can't count on it"
    with scenarios {
  with_tool(() => {
    // Roads 2 and 3 decide the junctions. In the second survey, road 1 is 60 m above one of them
    // and 100 m above the other, and takes all of its flat 2000 Wh, whatever the regen.
    others = "2 1 2 0:40 9:0\n3 1 2 0:40 9:0\n"
    for (name, road) in [("hill", "0:40 1000:100 2000:0"), ("level", "0:100 1000:100 2000:100")] {
      expect run_command("pack - -o {name} {lorry}", input: "1 1 2 {road}\n{others}").exit_code == 0
    }

    expect read_file_bytes("hill") == read_file_bytes("level")
    command = "drive hill - --battery 50000 --charge 10000 --regen 120"
    expect run_command(command, input: "start 1\nroad 1\n").stdout
      .ends_with("\n1,2,2000.000,500.000,8000.000\n")
  })
}

test "better regen counts in full on a road that only descends" with scenarios {
  with_network(() => {
    expect run_trip("start 11\nroad 2\n", "--battery 100000 --charge 20000 --regen 100").stdout
      .ends_with("\n2,12,3000.000,16400.000,26400.000\n")
  })
}

fn held_back(amount: Str) -> Text {
  "held back {amount} Wh of recovery: pack for this truck to count more of it"
}

const down_and_up = "1 1 2 0:700 10000:100\n2 2 3 0:100 10000:400\n"

test "drive says how much recovery it held back, and packing for the truck counts it"
    with scenarios {
  with_tool(() => {
    (text, options) = ("start 1\nroad 1\nroad 2\n", "--battery 100000 --charge 20000 --regen 75")
    expect run_command("pack - -o net --flat 1000 --climb 125 --regen 0", input: down_and_up).stdout
      == heading
        + "1,10000.000,2,2,0.000,10000.000,0.000,85000.000,0.000\n"
        + "2,10000.000,2,2,0.000,47500.000,0.000,10000.000,0.000\n"
    expect run_trip(text, options) == trip_report(
      4,
      ["1,2,10000.000,10000.000,10000.000", "2,3,20000.000,-37500.000,-37500.000"],
      [
        "lowest charge: -37500.000 Wh, on road 2",
        "needs 57500.000 Wh at the start",
        "below the reserve on road 2, line 3",
        held_back("45000.000"),
      ],
    )

    expect run_command("pack - -o net {lorry}", input: down_and_up).exit_code == 0
    expect run_trip(text, options) == trip_report(
      0,
      ["1,2,10000.000,10000.000,55000.000", "2,3,20000.000,7500.000,7500.000"],
      ["lowest charge: 7500.000 Wh, on road 2", "needs 12500.000 Wh at the start"],
    )
  })
}

test "recovery is held back each time that a road is driven, even from a full battery"
    with scenarios {
  with_tool(() => {
    expect run_command(
      "pack - -o net --flat 1000 --climb 125 --regen 0",
      input: down_and_up,
    ).exit_code == 0
    text = "start 3\nroad 2\nroad 2\ncharge 90000\nroad 2\n"
    expect run_trip(text, "--battery 100000 --charge 100000 --regen 75") == trip_report(
      0,
      [
        "2,2,10000.000,90000.000,90000.000", "2,3,20000.000,42500.000,42500.000",
        "charge,3,20000.000,42500.000,100000.000", "2,2,30000.000,90000.000,90000.000",
      ],
      [
        "lowest charge: 42500.000 Wh, on road 2",
        "needs 57500.000 Wh at the start",
        held_back("45000.000"),
      ],
    )
  })
}

test "what's held back counts hidden hills, is rounded up once, and is left out if it's nothing"
    with scenarios {
  with_tool(() => {
    roads = "1 1 2 0:100 10000:700 20000:100\n2 2 3 0:100 1000:40\n3 3 3 0:40 100:40.5 200:40\n"
    expect run_command("pack - -o net {lorry}", input: roads).stdout
      == heading
        + "1,20000.000,3,3,0.000,50000.000,0.000,50000.000,0.000\n"
        + "2,1000.000,2,2,0.000,-3500.000,0.000,8500.000,0.000\n"
        + "3,200.000,3,2,0.500,225.000,0.000,225.000,0.000\n"
    expect run_trip(
      "start 1\nroad 1\nroad 2\nroad 3\n",
      "--battery 200000 --charge 100000 --regen 100",
    )
      == trip_report(
        0,
        [
          "1,2,20000.000,5000.000,50000.000", "2,3,21000.000,49000.000,55000.000",
          "3,3,21200.000,54737.500,54775.000",
        ],
        [
          "lowest charge: 5000.000 Wh, on road 1",
          "needs 95000.000 Wh at the start",
          held_back("15012.500"),
        ],
      )

    // Each lap holds back 0.0003 Wh.
    expect run_trip(
      "start 3\nroad 3\nroad 3\nroad 3\n",
      "--battery 1000 --charge 900 --climb 124.999",
    )
      == trip_report(
        0,
        [
          "3,3,200.000,637.500,675.000", "3,3,400.000,412.500,450.000",
          "3,3,600.000,187.500,225.000",
        ],
        [
          "lowest charge: 187.500 Wh, on road 3",
          "needs 712.500 Wh at the start",
          held_back("0.001"),
        ],
      )

    // The ratio is higher, but each road only descends or only climbs.
    expect run_trip("start 2\nroad 2\nroad 2\n", "--battery 20000 --charge 10000 --regen 100")
      == trip_report(
        0,
        ["2,3,1000.000,9000.000,15000.000", "2,2,2000.000,6500.000,6500.000"],
        ["lowest charge: 6500.000 Wh, on road 2", "needs 3500.000 Wh at the start"],
      )
  })
}

test "packing for a higher ratio can make another truck's estimate more cautious" with scenarios {
  with_tool(() => {
    (regen, needed) = each((40, 2042), (124, 4100))
    command = "pack - -o net --flat 1000 --climb 125 --regen {regen}"
    expect run_command(command, input: "1 1 2 0:100.04 1000:99.96\n").exit_code == 0
    expect run_trip(
      "start 1\nroad 1\nroad 1\n",
      "--battery 100000 --charge 50000 --regen 40",
    ).stderr.ends_with("\nneeds {needed}.000 Wh at the start\n")
  })
}

test "drive's help lists the rates" with scenarios {
  with_tool(() => {
    expect run_command("drive --help").stdout
      .contains("  {each("--flat", "--climb", "--regen")} WH ")
  })
}
