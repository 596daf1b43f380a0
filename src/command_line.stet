// The commands and their options. The comments on them are the text of --help.
import cli
import ./battery { Battery }
import ./breakpoints { Precision }
import ./energy { Truck, max_charge, max_rate }
import ./failure { Failure }
import ./report/numbers { thousandths }
import ./terrain { max_sample_height }

// Compresses the heights of a road network, without making any road look cheaper to drive.
pub type Command =
  | pack(roads: cli.FileOrDash, Pack)  // compress height samples, and report the change in energy
  | unpack(network: cli.FileOrDash)    // print a compact network as text
  // tell whether the battery lasts a trip
  | drive(network: cli.FileOrDash, trip: cli.FileOrDash, Drive)

pub data Pack {
  out: cli.File,                 // where to write the compact network
  flat: DecimalRate,             // energy used for each kilometre on the level, in Wh
  climb: DecimalRate,            // energy used for each metre climbed, in Wh
  regen: DecimalRate,            // energy recovered for each metre descended, in Wh
  tolerance: DecimalMargin = 1,  // how far a road may be from its samples, in metres
  step: DecimalMargin = 0.1,     // heights are rounded to a multiple of this, in metres
}
  where regen < climb, "--regen has to be less than --climb",
    step <= 2 * tolerance, "--step can't be more than twice --tolerance"

pub data Drive {
  battery: DecimalCharge,      // the battery's capacity, in Wh
  charge: DecimalCharge,       // what it holds at the start, in Wh
  reserve: DecimalCharge = 0,  // the least that it may fall to, in Wh
  flat: DecimalRate?,          // Wh used for each kilometre on the level (the network's by default)
  climb: DecimalRate?,         // Wh used for each metre climbed (the network's by default)
  regen: DecimalRate?,         // Wh recovered for each metre descended (the network's by default)
}
  where battery > 0, "--battery has to be more than 0",
    charge <= battery, "--charge can't be more than --battery",
    reserve <= battery, "--reserve can't be more than --battery",
    not (regen is some(gained) and climb is some(spent) and gained >= spent),
    "--regen has to be less than --climb"

// An option is a decimal. Its `units` are the whole number that the rest of the program works in,
// as a Rate, a Charge or a Margin.
type Thousandths = Decimal(3)
pub type DecimalRate = Thousandths where 0 <= it.units <= max_rate, "has to be from 0 to 100000"

pub type DecimalCharge = Thousandths
  where 0 <= it.units <= max_charge, "has to be from 0 to 100000000"

pub type DecimalMargin = Thousandths
  where 1 <= it.units <= max_sample_height, "has to be from 0.001 to 100000"

pub Command is cli.Cli

pub Pack is cli.Cli {
  out as "-o --out FILE",
  flat as "--flat WH",
  climb as "--climb WH",
  regen as "--regen WH",
  tolerance as "--tolerance M",
  step as "--step M"
}

pub Drive is cli.Cli {
  battery as "--battery WH",
  charge as "--charge WH",
  reserve as "--reserve WH",
  flat as "--flat WH",
  climb as "--climb WH",
  regen as "--regen WH"
}

pub fn Pack.to_truck(self) -> Truck {
  Truck { flat: @flat.units, climb: @climb.units, regen: @regen.units }
}

pub fn Pack.to_precision(self) -> Precision {
  Precision { step: @step.units, tolerance: @tolerance.units }
}

pub fn Drive.to_battery(self) -> Battery {
  Battery { capacity: @battery.units, reserve: @reserve.units }
}

// A rate that's left out keeps the network's own value.
pub fn choose_truck(options: Drive, packed_for: Truck) -> Truck fails Failure {
  claim succeeds
    == ((options.regen?.units else packed_for.regen) < (options.climb?.units else packed_for.climb))
  claim if succeeds {
    result.flat == (options.flat?.units else packed_for.flat)
      and result.climb == (options.climb?.units else packed_for.climb)
      and result.regen == (options.regen?.units else packed_for.regen)
  }

  flat = options.flat?.units else packed_for.flat
  climb = options.climb?.units else packed_for.climb
  regen = options.regen?.units else packed_for.regen
  if regen >= climb {
    rates = "{thousandths(regen)} and {thousandths(climb)}"
    fail Failure {
      exit: :cannot_start,
      message: "--regen has to be less than --climb, but on this network they're {rates}",
    }
  }

  Truck { flat, climb, regen }
}
