// What the tests in end_to_end/ share. They run the real main on a simulated machine.
import codec
import server/scenarios { CommandResult, read_file_bytes, run_command, write_file }

pub const triangle = """
  # A rolling road, a climb with a dip in it, and a long way back down.
  1 10 11  0:100.02 100:100.6 200:100.1 300:100.8 400:100.2 500.25:100.53
  2 11 12  0:100.47 150:106.5 200:106.1 300:112.3 600:112.94
  3 12 10  0:112.9 400:108.1 800:104.4 1200:99.98

  """

pub const triangle_listing = """
  truck flat 1000.000 climb 125.000 regen 75.000
  step 0.100
  junction 10 100.000
  junction 11 100.500
  junction 12 112.900
  road 1 10 11 forward 622.750 backward 522.750 0.000:100.000 ~1.200 500.250:100.500
  road 2 11 12 forward 2180.000 backward -300.000 0.000:100.500 150.000:106.500 200.000:106.100 300.000:112.300 ~0.200 600.000:112.900
  road 3 12 10 forward 237.500 backward 2817.500 0.000:112.900 ~0.100 1200.000:100.000

  """

// A hill, a long slope up to its far side, and a loop round the yard at the bottom of that.
const hill_and_yard = """
  1 10 11 0:100 1000:140 2000:110
  2 12 11 0:10 3000:110
  3 12 12 0:10 100:10.5 200.001:10

  """

const hill_and_yard_rows = """
  1,2000.000,3,3,0.000,5150.000,0.000,3150.000,0.000
  2,3000.000,2,2,0.000,16100.000,0.000,-3900.000,0.000
  3,200.001,3,2,0.500,265.002,0.000,265.002,0.000

  """

// An earlier version of pack saved this for empty input.
const empty_network = "5243503100e00800843800280e00dd791baa1ef1"

pub const lorry_rates = "--flat 1000 --climb 125 --regen 75"

pub const heading = "road,length_m,samples,breakpoints,hidden_climb_m,"
  + "forward_wh,forward_extra_wh,backward_wh,backward_extra_wh\n"

// The machine starts with the triangle's samples in the file `roads`.
pub fn with_tool(scene: fn()) {
  scenarios.run(main, autostart: false, files: [("roads", triangle)], scene)
}

// These three also start with a network, in the file `net`.
pub fn with_network(roads: Str, options: Str = lorry_rates, scene: fn()) {
  with_tool(() => {
    expect run_pack(roads, options).exit_code == 0
    scene()
  })
}

pub fn with_hill_and_yard(scene: fn()) {
  with_tool(() => {
    packed = run_pack(hill_and_yard, "--flat 1200 --climb 125 --regen 75")
    expect packed.exit_code == 0 and packed.stdout == heading + hill_and_yard_rows
    scene()
  })
}

pub fn with_empty_network(scene: fn()) {
  with_tool(() => {
    write_file("net", codec.from_hex(empty_network) else panic("it's hex"))
    scene()
  })
}

pub fn saved_network() -> List<u8> { read_file_bytes("net") else panic("pack wrote it") }

// Pipes the roads to pack, which saves them as `net`.
pub fn run_pack(roads: Str, options: Str = lorry_rates) -> CommandResult {
  run_command("pack - -o net {options}", input: roads)
}

// Pipes the trip to drive, which follows it through `net`.
pub fn run_trip(text: Str, options: Str = "--battery 100000 --charge 20000") -> CommandResult {
  run_command("drive net - {options}", input: text)
}

pub fn refused(exit_code: Int, message: Str) -> CommandResult {
  CommandResult { exit_code, stderr: "roadclimb: {message}\n" }
}

pub fn cut_short(line: Int, column: Int) -> CommandResult {
  problem = "this line has no line ending, so the input may have been cut short"
  refused(1, "line {line}, column {column}: {problem}")
}

pub fn lone_cr(line: Int, column: Int) -> CommandResult {
  refused(1, "line {line}, column {column}: a line has to end with LF or CR LF, not a lone CR")
}

pub fn trip_report(exit_code: Int, trip_rows: [Str], verdict: [Str]) -> CommandResult {
  CommandResult {
    exit_code,
    stdout: "road,junction,distance_m,lowest_wh,charge_wh\n{trip_rows.join("\n")}\n",
    stderr: "{verdict.join("\n")}\n",
  }
}
