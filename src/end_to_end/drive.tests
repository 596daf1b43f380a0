// Trips for the truck that the network was packed for, and what drive refuses.
import server/scenarios { read_file, read_file_bytes, run_command, write_file }
import ../main {
  cut_short, lone_cr, refused, run_trip, saved_network, trip_report, with_empty_network,
  with_hill_and_yard, with_network,
}

test "drive prints the charge along a trip, whichever input is piped" with scenarios {
  with_hill_and_yard(() => {
    text = "# over the hill and round the yard\nstart 10\n\nroad 1\nroad 2  # downhill\nroad 3\n"
    expected = trip_report(
      0,
      [
        "1,11,2000.000,12600.000,14850.000", "2,12,5000.000,11250.000,18750.000",
        "3,12,5200.001,18447.498,18484.998",
      ],
      ["lowest charge: 11250.000 Wh, on road 2", "needs 8750.000 Wh at the start"],
    )

    write_file("trip", text)
    file = saved_network()
    expect run_command("drive net trip --battery 100000 --charge 20000") == expected
    expect run_command("drive - trip --battery 100000 --charge 20000", input: file) == expected
    expect run_trip(text) == expected
    expect read_file_bytes("net") == file and read_file("trip") == text
  })
}

test "a full battery recovers nothing, and a trip may reach its reserve" with scenarios {
  with_hill_and_yard(() => {
    expect run_trip("start 11\nroad 2\nroad 2\n", "--battery 20000 --charge 20000 --reserve 300")
      == trip_report(
        0,
        ["2,12,3000.000,16400.000,16400.000", "2,11,6000.000,300.000,300.000"],
        ["lowest charge: 300.000 Wh, on road 2", "needs 12500.000 Wh at the start"],
      )
  })
}

test "a trip that fails is printed in full, and its first failing road is named" with scenarios {
  with_hill_and_yard(() => {
    expect run_trip("start 10\nroad 1\nroad 2\n", "--battery 100000 --charge 7000") == trip_report(
      4,
      ["1,11,2000.000,-400.000,1850.000", "2,12,5000.000,-1750.000,5750.000"],
      [
        "lowest charge: -1750.000 Wh, on road 2",
        "needs 8750.000 Wh at the start",
        "below the reserve on road 1, line 2",
      ],
    )
  })
}

test "a stop fills the battery, and the charge that's needed is just enough" with scenarios {
  with_hill_and_yard(() => {
    text = "start 12\nroad 3\ncharge 50000\nroad 2\n"
    expect run_trip(text, "--battery 20000 --charge 1302.502 --reserve 1000") == trip_report(
      0,
      [
        "3,12,200.001,1000.000,1037.500", "charge,12,200.001,1037.500,20000.000",
        "2,11,3200.001,3900.000,3900.000",
      ],
      ["lowest charge: 1000.000 Wh, on road 3", "needs 1302.502 Wh at the start"],
    )

    expect run_trip(text, "--battery 20000 --charge 1302.501 --reserve 1000").exit_code == 4
  })
}

test "a battery may be too small for any start, and negative charges round down" with scenarios {
  with_hill_and_yard(() => {
    expect run_trip("start 12\nroad 3\ncharge 100\nroad 2\n", "--battery 16000 --charge 0")
      == trip_report(
        4,
        [
          "3,12,200.001,-302.502,-265.002", "charge,12,200.001,-265.002,-165.002",
          "2,11,3200.001,-16265.002,-16265.002",
        ],
        [
          "lowest charge: -16265.002 Wh, on road 2",
          "no starting charge is enough",
          "below the reserve on road 3, line 2",
        ],
      )
  })
}

test "a truck may start below its reserve if it charges before it drives" with scenarios {
  with_hill_and_yard(() => {
    expect run_trip("start 11\ncharge 5000\nroad 2\n", "--battery 20000 --charge 0 --reserve 1000")
      == trip_report(
        0,
        ["charge,11,0.000,0.000,5000.000", "2,12,3000.000,1400.000,8900.000"],
        ["lowest charge: 1400.000 Wh, on road 2", "needs 0.000 Wh at the start"],
      )
  })
}

test "the charge that's needed may be less than the reserve" with scenarios {
  with_hill_and_yard(() => {
    text = "start 10\ncharge 9000\nroad 1\n"
    expect run_trip(text, "--battery 20000 --charge 500 --reserve 2000") == trip_report(
      0,
      ["charge,10,0.000,500.000,9500.000", "1,11,2000.000,2100.000,4350.000"],
      ["lowest charge: 2100.000 Wh, on road 1", "needs 400.000 Wh at the start"],
    )
  })
}

test "a hill fails on a charge that covers its total, and needs less caution once it's split"
    with scenarios {
  hill = "1 1 2 0:100 10000:700 20000:100\n2 1 3 0:100 10000:700\n3 3 2 0:700 10000:100\n"
  with_network(hill, () => {
    expect run_trip("start 1\nroad 1\n", "--battery 100000 --charge 50000").exit_code == 4

    full = "--battery 100000 --charge 100000"
    expect run_trip("start 1\nroad 1\n", full).stdout
      .ends_with("\n1,2,20000.000,5000.000,5000.000\n")
    expect run_trip("start 1\nroad 2\nroad 3\n", full).stdout
      .ends_with("\n3,2,20000.000,5000.000,50000.000\n")
  })
}

test "the most extreme road is driven exactly" with scenarios {
  // It hides 2 × 10^13 m of hills, so it costs 2 × 10^18 Wh and 4 × 10^8 Wh more for its length.
  id = "9223372036854775807"
  truck = "--flat 100000 --climb 100000 --regen 99999.999"
  with_network("{id} 0 0 0:-100000 4000000:100000\n", truck, () => {
    expect run_trip("start 0\nroad {id}\nroad {id}\n", "--battery 100000000 --charge 0")
      == trip_report(
        4,
        [
          "{id},0,4000000.000,-2000000000400000000.000,-2000000000300000000.000",
          "{id},0,8000000.000,-4000000000700000000.000,-2000000020700000000.000",
        ],
        [
          "lowest charge: -4000000000700000000.000 Wh, on road {id}",
          "no starting charge is enough",
          "below the reserve on road {id}, line 2",
        ],
      )
  })
}

test "a bad trip is refused by its first bad line, with no rows" with scenarios {
  with_hill_and_yard(() => {
    expect run_trip("start 10\nroad 1\nroad 3\nroad 9\n")
      == refused(1, "line 3: road 3 doesn't meet junction 11, where the truck is")
    expect run_trip("start 10\nroad 9\n") == refused(1, "line 2: the network has no road 9")
    expect run_trip("start 1\n") == refused(1, "line 1: the network has no junction 1")
    expect run_trip("road 1\n") == refused(1, "line 1: a trip has to begin with start JUNCTION")
    expect run_trip("start 10\nroad 1\nroad 2") == cut_short(3, 7)
    expect run_trip("start 10\nroad 1\r") == lone_cr(2, 7)
    expect run_trip("start 10\ncharge 5\n") == refused(1, "the trip has no roads")
  })
}

test "a damaged network is reported before anything about the trip" with scenarios {
  with_hill_and_yard(() => {
    file = saved_network()
    write_file("short", file[..file.size - 1])
    expect run_command("drive short {each("-", "gone")} --battery 1 --charge 1", input: "nonsense")
      == refused(1, "can't drive on short: it's damaged or incomplete, as its checksum is wrong")
    expect run_command("drive {each("net gone", "gone -")} --battery 1 --charge 1")
      == refused(2, `"gone": no such file or folder`)
  })
}

test "an old network with no roads has nowhere to start" with scenarios {
  with_empty_network(() => {
    expect run_trip("start 1\nroad 1\n") == refused(1, "line 1: the network has no junction 1")
  })
}

test "drive's options have to describe a battery" with scenarios {
  with_hill_and_yard(() => {
    text = "start 12\nroad 3\n"
    expect run_trip(text, "--battery 0 --charge 0")
      == refused(2, "--battery has to be more than 0 (see --help)")
    expect run_trip(text, "--battery 5 --charge 5.001")
      == refused(2, "--charge can't be more than --battery (see --help)")
    expect run_trip(text, "--battery 5 --charge 5 --reserve 5.001")
      == refused(2, "--reserve can't be more than --battery (see --help)")
    expect run_trip(text, "--battery 100000000.001 --charge 5")
      == refused(2, "--battery: has to be from 0 to 100000000 (see --help)")
    for options in [
      "--battery 5",
      "--charge 5",
      "--battery 5 --charge -1",
      "--battery 5 --charge 0.0001",
    ] {
      expect run_trip(text, options).exit_code == 2
    }

    expect run_trip(text, "--battery 100000000 --charge 100000000 --reserve 100000000").exit_code
      == 4
    expect run_command("drive - - --battery 5 --charge 5", input: text)
      == refused(2, "NETWORK and TRIP can't both be standard input")
  })
}
