// roadclimb: the steps of each command, and what has to hold between them.
import cli
import io
import system
import unix { Stderr }
import ./battery { Battery }
import ./command_line { Command, Drive, Pack, choose_truck }
import ./demand { Demand, are_loads_of }
import ./failure { Exit, Failure }
import ./network { Network }
import ./network_file
import ./output { print_rows, print_summary }
import ./report/drive_report
import ./report/pack_report
import ./report/unpack_report
import ./saving { save }
import ./survey
import ./trip { Step }

// Only pack changes a file, and only by a save.
claim never uses files except [files.read, pack]

// io.save writes some paths in place, so it's only used on what isn't a file, such as a terminal.
claim before io.save(path, _, _) {
  last io.stat(path) returned found and found is some(place) and place.kind is not :file
}

// Only a refusal's message may be lost unnoticed.
claim never uses Log except [cli.report, io.report, print_summary]

fn main() -> u8 {
  command = cli.read<Command>("roadclimb") catch e { return cli.report(e) }
  {
    match command {
      :pack(input, options) => pack(input, options)
      :unpack(input) => unpack(input)
      :drive(network_input, trip_input, options) => {
        if not drive(network_input, trip_input, options) { return Exit.trip_fails.code }
      }
    }
  } catch failure {
    return io.report(failure.exit.code, "roadclimb: {system.unquoted_line(failure.message)}")
  }

  0
}

fn pack(input: cli.FileOrDash, options: Pack) fails Failure {
  claim never uses files except [files.read, save]

  // The roads that were read are compressed, with the truck and the precision that were asked for.
  claim before network.compress(roads, precision, truck) {
    (any survey.read(_) returned read { read == roads })
      and (truck.flat, truck.climb, truck.regen)
        == (options.flat.units, options.climb.units, options.regen.units)
      and (precision.step, precision.tolerance) == (options.step.units, options.tolerance.units)
  }

  // What's saved decodes to the result.
  claim before save(path, bytes) {
    path == options.out.path()
      and last network.compress(_, _, _) returned made
      and network_file.decode(bytes) == made
  }

  // The trucks are never left with an empty network.
  claim before save(_, bytes) { network_file.decode(bytes).roads.size > 0 }

  // The report is about the same roads and the same network, and comes after the save.
  claim network.compress.calls.size <= 1
  claim before pack_report.write_rows(roads, reported, _) {
    save returned _ and network.compress(roads, _, _) returned reported
  }

  claim before pack_report.summary(roads, reported, size) {
    network.compress(roads, _, _) returned reported
      and any save(_, bytes) returned _ { size == bytes.size }
  }

  claim if succeeds {
    pack_report.write_rows returned _ and pack_report.summary called
  }

  claim if succeeds { last Stderr.write(_) returned :done }
  claim before print_summary(text) { pack_report.summary(_, _, _) returned text }

  surveyed = read_survey(input)
  compressed = network.compress(surveyed, options.to_precision(), options.to_truck())
  file = network_file.encode(compressed)
  save(options.out.path(), file)

  print_rows(print => pack_report.write_rows(surveyed, compressed, print))
  print_summary(pack_report.summary(surveyed, compressed, file.size))
}

fn unpack(input: cli.FileOrDash) fails Failure {
  compressed = read_network(input, "unpack")
  print_rows(print => unpack_report.write_listing(compressed, print))
}

// Returns whether the trip passes.
fn drive(network_input: cli.FileOrDash, trip_input: cli.FileOrDash, options: Drive) -> Bool
    fails Failure {
  // The trip that was read is judged on the network that was read, with the battery and the rates
  // that were given.
  claim before Battery.judge(battery, start, loads) {
    (battery.capacity, start, battery.reserve)
        == (options.battery.units, options.charge.units, options.reserve.units)
      and last read_network(_, _) returned compressed
      and last read_trip(_, compressed) returned steps
      and last choose_truck(options, compressed.truck) returned truck
      and are_loads_of(loads, steps, compressed, truck)
  }

  // An impossible truck is refused before the trip is opened.
  claim before read_trip(_, _) { choose_truck returned _ }

  // The rows, the verdict and the answer all come from that one outcome.
  claim Battery.judge.calls.size <= 1
  claim before drive_report.write_rows(steps, levels, compressed, _) {
    read_trip(_, compressed) returned steps
      and last Battery.judge(_, _, _) returned outcome
      and levels == outcome.levels
  }

  claim before drive_report.verdict(steps, outcome, held_back, compressed) {
    read_trip(_, compressed) returned steps
      and Battery.judge(_, _, _) returned outcome
      and last choose_truck(options, compressed.truck) returned truck
      and last Demand.of(steps, compressed, truck) returned demand
      and held_back == demand.held_back
  }

  claim if succeeds {
    drive_report.write_rows returned _
      and drive_report.verdict called
      and any Battery.judge(battery, start, loads) returned _ {
        result == battery.passes(start, loads)
      }
  }

  claim if succeeds { last Stderr.write(_) returned :done }
  claim before print_summary(text) { drive_report.verdict(_, _, _, _) returned text }

  if network_input.path() is none and trip_input.path() is none {
    fail Failure { exit: :cannot_start, message: "NETWORK and TRIP can't both be standard input" }
  }

  compressed = read_network(network_input, "drive on")
  truck = choose_truck(options, compressed.truck)
  steps = read_trip(trip_input, compressed)
  battery = options.to_battery()
  demand = Demand.of(steps, compressed, truck)
  outcome = battery.judge(options.charge.units, demand.loads)

  print_rows(print => drive_report.write_rows(steps, outcome.levels, compressed, print))
  print_summary(drive_report.verdict(steps, outcome, demand.held_back, compressed))
  outcome.first_failure is none
}

fn read_survey(input: cli.FileOrDash) -> List<survey.Road> fails Failure {
  survey.read(io.reader_or_stdin(input.path())) catch e {
    fail Failure { exit: if e is io.Error(_) { :cannot_start } else { :bad_input }, message: "{e}" }
  }
}

// `purpose` is for the message, as in "can't unpack FILE".
fn read_network(input: cli.FileOrDash, purpose: Str) -> Network fails Failure {
  network_file.decode(read_all(input)) catch network_file.Damaged(e) {
    fail Failure { exit: :bad_input, message: "can't {purpose} {input}: {e}" }
  }
}

fn read_trip(input: cli.FileOrDash, compressed: Network) -> List<Step> fails Failure {
  text = read_all(input)
  trip.read(text, compressed) catch e { fail Failure { exit: :bad_input, message: "{e}" } }
}

fn read_all(input: cli.FileOrDash) -> List<u8> fails Failure {
  io.reader_or_stdin(input.path()).read_all() catch e {
    fail Failure { exit: :cannot_start, message: "{e}" }
  }
}
