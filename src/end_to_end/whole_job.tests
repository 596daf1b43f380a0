// One survey that's taken through all three commands, with the mistakes that a user might make.
import server/scenarios { CommandResult, read_file, run_command, write_file }
import ../main {
  heading, lorry_rates, refused, run_pack, run_trip, saved_network, trip_report, with_tool,
}

// It's written as an editor on Windows might, and its roads are out of order.
const bridge = "\u{feff}# road 7 is a bridge\r\n"
  + "7 2 4 0:6 500:6\r\n"
  + "3\t1\t2\t0:-5 100:-3 200:-3.5 400:-2\r\n"
  + "5 2 3 0:-1.8 300:10.2 600:4\r\n"

const bridge_rows = """
  3,400.000,4,2,0.500,800.000,0.000,200.000,0.000
  5,600.000,3,3,0.500,1675.000,40.000,475.000,0.000
  7,500.000,2,2,12.000,2100.000,1600.000,500.000,0.000

  """

const bridge_listing = """
  truck flat 1000.000 climb 125.000 regen 75.000
  step 0.500
  junction 1 -5.000
  junction 2 -2.000
  junction 3 4.000
  junction 4 6.000
  road 3 1 2 forward 800.000 backward 200.000 0.000:-5.000 ~0.500 400.000:-2.000
  road 5 2 3 forward 1675.000 backward 475.000 0.000:-2.000 300.000:10.000 ~0.500 600.000:4.000
  road 7 2 4 forward 2100.000 backward 500.000 0.000:-2.000 ~12.000 500.000:6.000

  """

// Packs the survey, and expects the scene to leave both it and the network as they were.
fn with_bridge(scene: fn()) {
  with_tool(() => {
    write_file("bridge", bridge)
    packed = run_command("pack bridge -o net {lorry_rates} --step 0.5 --tolerance 2")
    expect packed.exit_code == 0 and packed.stdout == heading + bridge_rows
    expect packed.stderr.ends_with(
      "largest change at a junction: 8.000 m, to road 7 at junction 2\n"
    )

    file = saved_network()
    scene()
    expect saved_network() == file and read_file("bridge") == bridge
  })
}

test "a survey is packed, listed and driven on" with scenarios {
  with_bridge(() => {
    expect run_command("unpack net") == CommandResult { stdout: bridge_listing }

    text = "\u{feff}start\t4\r\nroad 7\r\nroad 3 # home\r\ncharge 0.5000\r\n"
    expect run_trip(text, "--battery 10000 --charge 5000 --regen 100") == trip_report(
      0,
      [
        "7,2,500.000,3000.000,4500.000", "3,1,900.000,4037.500,4366.666",
        "charge,1,900.000,4366.666,4367.166",
      ],
      [
        "lowest charge: 3000.000 Wh, on road 7",
        "needs 2000.000 Wh at the start",
        "held back 520.834 Wh of recovery: pack for this truck to count more of it",
      ],
    )
  })
}

test "no mistake along the way changes a file" with scenarios {
  with_bridge(() => {
    expect run_pack("4 1 2 0:0 10:0\n9 2 3 0:0 10:0\n4 3 1 0:0 10:0\n")
      == refused(1, "road 4 is given more than once")
    expect run_pack("1 1 2 0:0 10:1.0001\n")
      == refused(1, "line 1, column 11: a number can't be finer than a millimetre")
    expect run_command("pack bridge -o bridge {lorry_rates}")
      == refused(2, "--out would overwrite a file that isn't a compressed road network")
    expect run_command("unpack bridge")
      == refused(1, "can't unpack bridge: it isn't a compressed road network")
    expect run_trip("start 4\nroad 7\ncharge 1.0001\n", "--battery 10000 --charge 5000")
      == refused(1, "line 3: a charge has to be from 0 to 100000000 Wh, with up to three decimals")
  })
}
