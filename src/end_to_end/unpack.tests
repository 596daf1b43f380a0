// What unpack lists, and what it refuses.
import codec
import server/scenarios { CommandResult, read_file_bytes, run_command, write_file }
import ../main { empty_network, listing, lorry, refused, with_tool }

test "unpack lists the network, with the energies that pack reported" with scenarios {
  with_tool(() => {
    expect run_command("pack roads -o net {lorry}").exit_code == 0
    file = read_file_bytes("net") else panic("pack wrote it")
    expect run_command("unpack net") == CommandResult { stdout: listing }
    expect run_command("unpack -", input: file) == CommandResult { stdout: listing }

    write_file("short", file[..file.size - 1])
    expect run_command("unpack short")
      == refused(1, "can't unpack short: it's damaged or incomplete, as its checksum is wrong")
    expect run_command("unpack roads")
      == refused(1, "can't unpack roads: it isn't a compressed road network")
    expect run_command("unpack gone") == refused(2, `"gone": no such file or folder`)
  })
}

test "an old network with no roads can be unpacked and replaced" with scenarios {
  with_tool(() => {
    write_file("net", codec.from_hex(empty_network) else panic("it's hex"))
    expect run_command("unpack net")
      == CommandResult { stdout: "truck flat 1000.000 climb 125.000 regen 75.000\nstep 0.100\n" }

    expect run_command("pack roads -o net {lorry}").exit_code == 0
    expect run_command("unpack net") == CommandResult { stdout: listing }
  })
}
