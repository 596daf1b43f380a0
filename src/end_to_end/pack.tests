// What pack reports, and how it explains a mistake.
import server/scenarios { CommandResult, read_file_bytes, run_command }
import ../main { heading, lorry_rates, refused, run_pack, triangle, with_network, with_tool }

// By hand, road 1's samples climb 1.61 m and descend 1.1 m, for 619 Wh forward and 517 Wh back.
// It's stored as a rise of 0.5 m with 1.2 m of hills.
const rows = """
  1,500.250,6,2,1.200,622.750,3.750,522.750,5.750
  2,600.000,5,5,0.200,2180.000,1.250,-300.000,15.250
  3,1200.000,4,2,0.100,237.500,6.500,2817.500,2.500

  """

const summary = """
  3 roads and 3 junctions in 58 bytes, with 9 breakpoints for 15 samples
  forward: 3040.250 Wh, which is 11.500 Wh more than the samples give
  backward: 3040.250 Wh, which is 23.500 Wh more than the samples give
  largest change at a junction: 0.040 m, to road 2 at junction 12

  """

fn summary_of(roads: Str, options: Str = lorry_rates) -> List<Text> {
  run_pack(roads, options).stderr.lines().map(line => copy line)
}

test "pack reports each road in both directions" with scenarios {
  with_tool(() => {
    expected = CommandResult { stdout: heading + rows, stderr: summary }
    expect run_command("pack roads -o net {lorry_rates}") == expected
    expect run_command("pack - -o piped {lorry_rates}", input: triangle) == expected
    expect read_file_bytes("net")?.size == 58 and read_file_bytes("piped") == read_file_bytes("net")
  })
}

test "the summary names the first of the ends that moved farthest, up or down" with scenarios {
  with_tool(() => {
    expect summary_of("2 7 8 0:3 9:0\n1 9 7 0:0 9:1\n3 7 6 0:2 9:0\n")[3]
      == "largest change at a junction: 1.000 m, to road 1 at junction 7"
    expect summary_of("2 7 8 0:3.5 9:0\n1 9 7 0:0 9:1\n3 7 6 0:2 9:0\n")[3]
      == "largest change at a junction: 1.500 m, to road 2 at junction 7"
    expect summary_of("1 7 8 0:0.04 9:0.06\n")[3]
      == "largest change at a junction: 0.040 m, to road 1 at junction 7"
    expect summary_of("1 7 8 0:0 9:0.1\n").size == 3
  })
}

test "a total is rounded once, and not for each road" with scenarios {
  with_tool(() => {
    // Each road takes 0.0004 Wh, which its row gives as 0.001.
    roads = "1 1 2 0:0 0.4:0\n2 2 3 0:0 0.4:0\n3 3 4 0:0 0.4:0\n"
    expect summary_of(roads, "--flat 1 --climb 2 --regen 1")[1]
      == "forward: 0.002 Wh, which is 0.000 Wh more than the samples give"
  })
}

test "at the finest precision, no estimate changes" with scenarios {
  with_tool(() => {
    road = "1 1 2 0:0 1:0.001 2:0 3:5.123 4:0\n"
    result = run_pack(road, "{lorry_rates} --step 0.001 --tolerance 0.001")
    expect result.stdout == heading + "1,4.000,5,4,0.001,260.200,0.000,260.200,0.000\n"
  })
}

test "a step of twice the tolerance can give a larger file" with scenarios {
  with_tool(() => {
    road = "1 1 2 0:101.1 100:100.9 200:100.9 300:101.1\n"
    result = run_command("pack - -o /dev/null {lorry_rates}", input: road)
    expect result.exit_code == 0 and result.stderr.contains(" in 41 bytes,")
    expect result.stdout == heading + "1,300.000,4,2,0.200,310.000,0.000,310.000,0.000\n"
    expect summary_of(road, "{lorry_rates} --step 2")[0].contains(" in 47 bytes,")
  })
}

test "the most extreme road and truck" with scenarios {
  with_tool(() => {
    // Both ends are moved by 100 km, and a hill costs a thousandth of a watt-hour for each metre.
    road = "9223372036854775807 0 0 0:-100000 4000000:100000\n"
    truck = "--flat 100000 --climb 100000 --regen 99999.999"
    expect run_pack(road, truck).stdout
      == heading
        + "9223372036854775807,4000000.000,2,2,20000000000000.000,"
        + "20400000000.000,0.000,20400000000.000,39999999800.000\n"
  })
}

test "a mistake is explained, and the old network is kept" with scenarios {
  with_network(triangle, "{lorry_rates} --step 1", () => {
    old_network = read_file_bytes("net")
    expect run_pack("\n1 2 3 0:5 9:high\n")
      == refused(1, "line 2, column 11: expected DISTANCE:HEIGHT, as in 25:103.4")
    expect run_pack(triangle + triangle) == refused(1, "road 1 is given more than once")
    expect run_command("pack gone -o net {lorry_rates}")
      == refused(2, `"gone": no such file or folder`)
    expect run_command("pack roads -o net --flat 1 --climb 5 --regen 5")
      == refused(2, "--regen has to be less than --climb (see --help)")
    expect run_command("pack roads -o net {lorry_rates} --step 2.001")
      == refused(2, "--step can't be more than twice --tolerance (see --help)")
    expect run_command("pack roads -o net {lorry_rates} --step 0")
      == refused(2, "--step: has to be from 0.001 to 100000 (see --help)")
    expect read_file_bytes("net") == old_network
  })
}
