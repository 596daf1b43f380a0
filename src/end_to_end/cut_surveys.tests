// Surveys that are cut short or have no roads, which mustn't replace a network.
import server/scenarios { CommandResult, read_file_bytes, run_command, write_file }
import ../main {
  cut_short, heading, lone_cr, lorry_rates, refused, run_pack, triangle, with_network, with_tool,
}

const one_climb = "1 1 2 0:100 100:105.5\n"

const one_climb_listing = """
  truck flat 1000.000 climb 125.000 regen 75.000
  step 0.100
  junction 1 100.000
  junction 2 105.500
  road 1 1 2 forward 787.500 backward -312.500 0.000:100.000 100.000:105.500

  """

fn no_roads() -> CommandResult { refused(1, "the input has no roads") }

type LineKind = road | road_and_comment | comment | spaces | empty
data SurveyLine { kind: LineKind, ends_with_cr_lf: Bool }
type SurveyLines = List<SurveyLine> where it.size <= 4

// Each road is the same climb, and has its line's number for an id.
fn SurveyLine.text(self, number: Int) -> Text {
  road = "{number} 1 2 0:100 100:105.5"
  words: Text = match @kind {
    :road => road
    :road_and_comment => "{road} # é"
    :comment => "# é"
    :spaces => " \t"
    :empty => ""
  }

  words + if @ends_with_cr_lf { "\r\n" } else { "\n" }
}

// Packs the input from a pipe or a file, and expects that a refusal leaves every file as it was.
fn pack_or_keep(input: [u8], is_piped: Bool, out: Str) -> CommandResult {
  before = read_file_bytes(out)
  write_file("survey", input)
  result = if is_piped {
    run_command("pack - -o {out} {lorry_rates}", input: input)
  } else {
    run_command("pack survey -o {out} {lorry_rates}")
  }

  if result.exit_code != 0 { expect read_file_bytes(out) == before }
  result
}

test "roads aren't lost in a comment that ends with a lone CR" with scenarios {
  with_tool(() => {
    result = run_pack("# roads\r1 10 11 0:5 100:9\r")
    expect result
      == refused(1, "line 1, column 8: a line has to end with LF or CR LF, not a lone CR")
    expect read_file_bytes("net") is none
  })
}

test "a climb that's cut off isn't saved as a descent" with scenarios {
  with_tool(() => {
    expect run_pack(one_climb).stdout
      == heading + "1,100.000,2,2,0.000,787.500,0.000,-312.500,0.000\n"
    expect run_pack("1 1 2 0:100 100:10") == cut_short(1, 19)
    expect run_command("unpack net") == CommandResult { stdout: one_climb_listing }
  })
}

test "input with no roads doesn't empty the network" with scenarios {
  with_network(one_climb, () => {
    input = each("", "# ROAD FROM TO  DISTANCE:HEIGHT\n\n", "\u{feff}")
    write_file("survey", input)
    expect run_pack(input) == no_roads()
    expect run_command("pack survey -o net {lorry_rates}") == no_roads()
    expect run_command("unpack net") == CommandResult { stdout: one_climb_listing }
  })
}

test "an unended line is reported after an earlier mistake, and before a repeated id"
    with scenarios {
  with_tool(() => {
    write_file("comment", "1 1 2 0:100 100:105.5\r\n# the north dep")
    expect run_command("pack comment -o net {lorry_rates}") == cut_short(2, 16)
    expect run_pack(one_climb + "2 2 3 0:105.5 40:") == cut_short(2, 18)
    expect run_pack("1 1 2 0:0 x\n2 2 3 0:8 100:8")
      == refused(1, "line 1, column 11: expected DISTANCE:HEIGHT, as in 25:103.4")
    expect run_pack(one_climb + one_climb + " ") == cut_short(3, 2)
    expect run_pack(one_climb + "x # a\rb") == lone_cr(2, 6)
    expect read_file_bytes("net") is none
  })
}

test "a survey is packed only if it has a road and stops just after a line ending" (
  lines: SurveyLines,
  is_piped: Bool,
  has_network: Bool,
) with scenarios {
  with_tool(() => {
    if has_network { expect run_pack(triangle).exit_code == 0 }

    expect pack_or_keep("", is_piped, "net") == no_roads()

    var whole_lines = "", whole_rows = ""
    for index, line in lines {
      number = index + 1
      text = line.text(number)
      for size in 1..text.size {
        result = pack_or_keep(concat([whole_lines, text.bytes[..size]]), is_piped, "net")
        if text[size - 1] == '\r' {
          expect result == lone_cr(number, size)
        } else {
          expect result == cut_short(number, size + 1)
        }
      }

      whole_lines.add(text)
      if line.kind is :road | :road_and_comment {
        whole_rows.add("{number},100.000,2,2,0.000,787.500,0.000,-312.500,0.000\n")
      }

      if whole_rows.is_empty() {
        expect pack_or_keep(whole_lines, is_piped, "net") == no_roads()
      } else {
        result = pack_or_keep(whole_lines, is_piped, "shorter")
        expect result.exit_code == 0 and result.stdout == heading + whole_rows
      }
    }
  })
}
