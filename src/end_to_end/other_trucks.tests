// Trips with other rates than the network's, and the recovery that's then held back.
import server/scenarios { read_file_bytes, run_command, write_file }
import ../main {
  heading, refused, run_pack, run_trip, saved_network, trip_report, with_hill_and_yard,
  with_network, with_tool,
}

const hill_to_yard = "start 10\nroad 1\nroad 2\nroad 3\n"

const down_and_up = "1 1 2 0:700 10000:100\n2 2 3 0:100 10000:400\n"

fn held_back(amount: Str) -> Text {
  "held back {amount} Wh of recovery: pack for this truck to count more of it"
}

test "a rate that's left out keeps the network's value" with scenarios {
  with_hill_and_yard(() => {
    expect run_trip(hill_to_yard, "--battery 100000 --charge 20000 --flat 1500") == trip_report(
      0,
      [
        "1,11,2000.000,12000.000,14250.000", "2,12,5000.000,9750.000,17250.000",
        "3,12,5200.001,16887.498,16924.998",
      ],
      ["lowest charge: 9750.000 Wh, on road 2", "needs 10250.000 Wh at the start"],
    )

    expect run_trip(hill_to_yard, "--battery 100000 --charge 11500 --reserve 500 --regen 0")
      == trip_report(
        4,
        [
          "1,11,2000.000,4100.000,4100.000", "2,12,5000.000,500.000,500.000",
          "3,12,5200.001,197.498,197.498",
        ],
        [
          "lowest charge: 197.498 Wh, on road 3",
          "needs 11802.502 Wh at the start",
          "below the reserve on road 3, line 4",
        ],
      )
  })
}

test "a trip is worked out for a heavier truck, or a lighter one" with scenarios {
  with_hill_and_yard(() => {
    heavy = "--flat 1600 --climb 200 --regen 120"
    expect run_trip(hill_to_yard, "--battery 100000 --charge 12000 {heavy}") == trip_report(
      4,
      [
        "1,11,2000.000,800.000,4400.000", "2,12,5000.000,-400.000,11600.000",
        "3,12,5200.001,11179.998,11239.998",
      ],
      [
        "lowest charge: -400.000 Wh, on road 2",
        "needs 12400.000 Wh at the start",
        "below the reserve on road 2, line 3",
      ],
    )

    light = "--flat 900.5 --climb 80.25 --regen 40.125"
    text = "start 12\nroad 2\ncharge 5000\nroad 1\nroad 1\n"
    expect run_trip(text, "--battery 15000 --charge 15000 --reserve 1000 {light}") == trip_report(
      0,
      [
        "2,11,3000.000,4273.500,4273.500", "charge,11,3000.000,4273.500,9273.500",
        "1,10,5000.000,5065.000,6670.000", "1,11,7000.000,1659.000,2862.750",
      ],
      ["lowest charge: 1659.000 Wh, on road 1", "needs 14341.000 Wh at the start"],
    )
  })
}

test "the network's own rates change nothing, and others last for one run" with scenarios {
  with_hill_and_yard(() => {
    (file, before) = (read_file_bytes("net"), run_trip(hill_to_yard))
    options = "--battery 100000 --charge 20000"
    expect run_trip(hill_to_yard, "{options} --flat 1 --climb 3 --regen 2") != before
    expect read_file_bytes("net") == file and run_trip(hill_to_yard) == before

    own = each("--flat 1200 --climb 125 --regen 75", "--flat=1.2e3", "--climb +125", "--regen 75.0")
    expect run_trip(hill_to_yard, "{options} {own}") == before
  })
}

test "a wrong rate is reported before anything about the trip" with scenarios {
  with_hill_and_yard(() => {
    write_file("bad", "start 10\nroad 9\n")
    write_file("good", hill_to_yard)
    command = "drive net {each("good", "bad", "gone")} --battery 100000 --charge 20000"
    for rate in ["--flat", "--climb", "--regen"] {
      for value in ["100000.001", "-0.001"] {
        expect run_command("{command} {rate} {value}")
          == refused(2, "{rate}: has to be from 0 to 100000 (see --help)")
      }
    }

    rule = "--regen has to be less than --climb"
    expect run_command("{command} --climb 5 --regen 5") == refused(2, "{rule} (see --help)")
    expect run_command("{command} --regen 125")
      == refused(2, "{rule}, but on this network they're 125.000 and 125.000")
    expect run_command("{command} --climb 74.999")
      == refused(2, "{rule}, but on this network they're 75.000 and 74.999")
  })
}

test "a rate is only compared with one that the truck really has" with scenarios {
  with_hill_and_yard(() => {
    rates = each(
      "--regen 124.999",
      "--climb 75.001",
      "--climb 0.001 --regen 0",
      "--flat 100000 --climb 100000 --regen 99999.999",
    )

    expect run_trip(hill_to_yard, "--battery 1e8 --charge 1e8 {rates}").exit_code == 0
  })
}

test "drive's help lists the rates" with scenarios {
  with_tool(() => {
    expect run_command("drive --help").stdout
      .contains("  {each("--flat", "--climb", "--regen")} WH ")
  })
}

test "better regen gets nothing from a descent that rounding made up" with scenarios {
  // It's stored as a fall of 0.1 m with 0.2 m of hills. With either truck, the plain formula would
  // leave more than the samples do: 1005 Wh for 1002, and 1002.5 Wh for 1001.5.
  with_network("1 1 2 0:100.06 1000:100.04\n", () => {
    expect run_trip("start 1\nroad 1\n", "--battery 5000 --charge 2000 --regen 100").stdout
      .ends_with("\n1,2,1000.000,975.000,997.500\n")
    expect run_trip("start 1\nroad 1\n", "--battery 5000 --charge 2000 --climb 100").stdout
      .ends_with("\n1,2,1000.000,980.000,998.000\n")
  })
}

test "a hill that looks real in the file may be level ground, so better regen can't count on it"
    with scenarios {
  with_tool(() => {
    // Roads 2 and 3 decide the junctions. In the second survey, road 1 is 60 m above one of them
    // and 100 m above the other, and takes all of its flat 2000 Wh, whatever the regen.
    others = "2 1 2 0:40 9:0\n3 1 2 0:40 9:0\n"
    expect run_pack("1 1 2 0:40 1000:100 2000:0\n{others}").exit_code == 0
    hill = saved_network()
    expect run_pack("1 1 2 0:100 1000:100 2000:100\n{others}").exit_code == 0
    expect saved_network() == hill

    expect run_trip("start 1\nroad 1\n", "--battery 50000 --charge 10000 --regen 120").stdout
      .ends_with("\n1,2,2000.000,500.000,8000.000\n")
  })
}

test "better regen counts in full on a road that only descends" with scenarios {
  with_hill_and_yard(() => {
    expect run_trip("start 11\nroad 2\n", "--battery 100000 --charge 20000 --regen 100").stdout
      .ends_with("\n2,12,3000.000,16400.000,26400.000\n")
  })
}

test "drive says how much recovery it held back, and packing for the truck counts it"
    with scenarios {
  with_tool(() => {
    (text, options) = ("start 1\nroad 1\nroad 2\n", "--battery 100000 --charge 20000 --regen 75")
    expect run_pack(down_and_up, "--flat 1000 --climb 125 --regen 0").stdout
      == heading
        + "1,10000.000,2,2,0.000,10000.000,0.000,85000.000,0.000\n"
        + "2,10000.000,2,2,0.000,47500.000,0.000,10000.000,0.000\n"
    expect run_trip(text, options) == trip_report(
      4,
      ["1,2,10000.000,10000.000,10000.000", "2,3,20000.000,-37500.000,-37500.000"],
      [
        "lowest charge: -37500.000 Wh, on road 2",
        "needs 57500.000 Wh at the start",
        "below the reserve on road 2, line 3",
        held_back("45000.000"),
      ],
    )

    expect run_pack(down_and_up).exit_code == 0
    expect run_trip(text, options) == trip_report(
      0,
      ["1,2,10000.000,10000.000,55000.000", "2,3,20000.000,7500.000,7500.000"],
      ["lowest charge: 7500.000 Wh, on road 2", "needs 12500.000 Wh at the start"],
    )
  })
}

test "recovery is held back each time that a road is driven, even from a full battery"
    with scenarios {
  with_network(down_and_up, "--flat 1000 --climb 125 --regen 0", () => {
    text = "start 3\nroad 2\nroad 2\ncharge 90000\nroad 2\n"
    expect run_trip(text, "--battery 100000 --charge 100000 --regen 75") == trip_report(
      0,
      [
        "2,2,10000.000,90000.000,90000.000", "2,3,20000.000,42500.000,42500.000",
        "charge,3,20000.000,42500.000,100000.000", "2,2,30000.000,90000.000,90000.000",
      ],
      [
        "lowest charge: 42500.000 Wh, on road 2",
        "needs 57500.000 Wh at the start",
        held_back("45000.000"),
      ],
    )
  })
}

test "what's held back counts hidden hills, is rounded up once, and is left out if it's nothing"
    with scenarios {
  with_tool(() => {
    roads = "1 1 2 0:100 10000:700 20000:100\n2 2 3 0:100 1000:40\n3 3 3 0:40 100:40.5 200:40\n"
    expect run_pack(roads).stdout
      == heading
        + "1,20000.000,3,3,0.000,50000.000,0.000,50000.000,0.000\n"
        + "2,1000.000,2,2,0.000,-3500.000,0.000,8500.000,0.000\n"
        + "3,200.000,3,2,0.500,225.000,0.000,225.000,0.000\n"
    expect run_trip(
      "start 1\nroad 1\nroad 2\nroad 3\n",
      "--battery 200000 --charge 100000 --regen 100",
    )
      == trip_report(
        0,
        [
          "1,2,20000.000,5000.000,50000.000", "2,3,21000.000,49000.000,55000.000",
          "3,3,21200.000,54737.500,54775.000",
        ],
        [
          "lowest charge: 5000.000 Wh, on road 1",
          "needs 95000.000 Wh at the start",
          held_back("15012.500"),
        ],
      )

    // Each lap holds back 0.0003 Wh.
    expect run_trip(
      "start 3\nroad 3\nroad 3\nroad 3\n",
      "--battery 1000 --charge 900 --climb 124.999",
    )
      == trip_report(
        0,
        [
          "3,3,200.000,637.500,675.000", "3,3,400.000,412.500,450.000",
          "3,3,600.000,187.500,225.000",
        ],
        [
          "lowest charge: 187.500 Wh, on road 3",
          "needs 712.500 Wh at the start",
          held_back("0.001"),
        ],
      )

    // The ratio is higher, but each road only descends or only climbs.
    expect run_trip("start 2\nroad 2\nroad 2\n", "--battery 20000 --charge 10000 --regen 100")
      == trip_report(
        0,
        ["2,3,1000.000,9000.000,15000.000", "2,2,2000.000,6500.000,6500.000"],
        ["lowest charge: 6500.000 Wh, on road 2", "needs 3500.000 Wh at the start"],
      )
  })
}

test "packing for a higher ratio can make another truck's estimate more cautious" with scenarios {
  (regen, needed) = each((40, 2042), (124, 4100))
  with_network("1 1 2 0:100.04 1000:99.96\n", "--flat 1000 --climb 125 --regen {regen}", () => {
    expect run_trip(
      "start 1\nroad 1\nroad 1\n",
      "--battery 100000 --charge 50000 --regen 40",
    ).stderr.ends_with("\nneeds {needed}.000 Wh at the start\n")
  })
}
