// What unpack lists, and what it refuses.
import server/scenarios { CommandResult, run_command, write_file }
import ../main {
  lorry_rates, refused, saved_network, triangle, triangle_listing, with_empty_network, with_network,
}

test "unpack lists the network, with the energies that pack reported" with scenarios {
  with_network(triangle, () => {
    file = saved_network()
    expect run_command("unpack net") == CommandResult { stdout: triangle_listing }
    expect run_command("unpack -", input: file) == CommandResult { stdout: triangle_listing }

    write_file("short", file[..file.size - 1])
    expect run_command("unpack short")
      == refused(1, "can't unpack short: it's damaged or incomplete, as its checksum is wrong")
    expect run_command("unpack roads")
      == refused(1, "can't unpack roads: it isn't a compressed road network")
    expect run_command("unpack gone") == refused(2, `"gone": no such file or folder`)
  })
}

test "an old network with no roads can be unpacked and replaced" with scenarios {
  with_empty_network(() => {
    expect run_command("unpack net")
      == CommandResult { stdout: "truck flat 1000.000 climb 125.000 regen 75.000\nstep 0.100\n" }

    expect run_command("pack roads -o net {lorry_rates}").exit_code == 0
    expect run_command("unpack net") == CommandResult { stdout: triangle_listing }
  })
}
