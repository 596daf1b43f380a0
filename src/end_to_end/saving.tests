// What --out may be, and what's left there if a save fails.
import server/scenarios {
  CommandResult, check_all_or_nothing, check_concurrent, read_file, read_file_bytes, run_command,
  write_file,
}
import ../main {
  heading, lorry_rates, refused, saved_network, triangle, triangle_listing, with_network, with_tool,
}

const not_a_network = "--out would overwrite a file that isn't a compressed road network"

type Preamble = nothing | comment | blank_line | byte_order_mark | column_names
type Delivery = by_name | by_another_name | from_a_copy | through_a_pipe | last_line_through_a_pipe

test "an empty file or a network is replaced, even a damaged one, and no other file is"
    with scenarios {
  with_tool(() => {
    before = each("", "RCP1", "RCP1 and damage")
    write_file("net", before)
    expect run_command("pack roads -o net {lorry_rates}").exit_code == 0
    expect run_command("unpack net") == CommandResult { stdout: triangle_listing }

    other = each("\n", "RCP", "RCP2 is a later format", heading)
    write_file("other", other)
    expect run_command("pack roads -o other {lorry_rates}") == refused(2, not_a_network)
    expect read_file("other") == other
  })
}

test "samples that are named as --out aren't written over" with scenarios {
  with_network(triangle, "{lorry_rates} --step 1", () => {
    old_network = saved_network()
    expect run_command("pack roads -o ./roads {lorry_rates}") == refused(2, not_a_network)
    expect read_file("roads") == triangle and saved_network() == old_network
  })
}

test "samples that come through a pipe aren't written over" with scenarios {
  with_tool(() => {
    result = run_command("pack - -o roads {lorry_rates}", input: triangle)
    expect read_file_bytes("roads") == copy triangle.bytes
    expect result == refused(2, not_a_network)
  })
}

test "no file of samples is written over, however pack is given them" (
  preamble: Preamble,
  heights: List<i16>,
  delivery: Delivery,
) with scenarios {
  lines = List.filled_by(heights.size, i => "{i} {i} {i + 1} 0:0 50:{heights[i]}\n")
  last_line = "{heights.size} 0 1 0:0 50:0\n"
  start = match preamble {
    :nothing => ""
    :comment => "# RCP1\n"
    :blank_line => "\r\n"
    :byte_order_mark => "\u{feff}"
    :column_names => "road from to samples\n"
  }

  samples = "{start}{lines.join("")}{last_line}"
  with_tool(() => {
    write_file("only", samples)
    write_file("copy", samples)
    result = match delivery {
      :by_name => run_command("pack only -o only {lorry_rates}")
      :by_another_name => run_command("pack only -o ./only {lorry_rates}")
      :from_a_copy => run_command("pack copy -o only {lorry_rates}")
      :through_a_pipe => run_command("pack - -o only {lorry_rates}", input: samples)
      :last_line_through_a_pipe => run_command("pack - -o only {lorry_rates}", input: last_line)
    }

    expect read_file("only") == samples
    expect result.exit_code != 0 and result.stdout == ""
  })
}

test "nothing is reported if the network can't be saved" with scenarios {
  with_tool(() => {
    expect run_command("pack roads -o gone/net {lorry_rates}")
      == refused(3, `"gone/net": no such file or folder`)
  })
}

test "whatever fails, the file is the old network or the new one" with scenarios {
  with_network(triangle, "{lorry_rates} --step 1", () => {
    check_all_or_nothing("pack roads -o net {lorry_rates}")
  })
}

test "two runs at once act as if one ran after the other" with scenarios {
  with_tool(
    () => check_concurrent(
      "pack roads -o net {lorry_rates}",
      "pack roads -o net {lorry_rates} --step 1",
    )
  )
}
