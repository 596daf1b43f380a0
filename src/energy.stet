// The truck's energy model, and how much hidden climbing keeps an estimate from being too hopeful.
part proofs/energy

import ./terrain {
  Point, Terrain, length_of, max_sample_height, max_surveyed_climb, total_climb, total_descent,
}

pub const max_rate = 100_000_000
pub const max_charge = 100_000_000_000

// No road needs more hidden climbing than this, and with it a road's total still fits in an Int.
pub const max_hidden = 1 << 60

// Both are in milliwatt-hours.
pub type Rate = Int where 0 <= it <= max_rate
pub type Charge = Int where 0 <= it <= max_charge

// Energies are worked out in nanowatt-hours, in which they're exact.
pub const milliwatt_hour = 1_000_000

// A rate for each kilometre times a distance in millimetres is in nanowatt-hours already. A rate
// for each metre has to be multiplied by this first.
const metres_per_kilometre = 1000

// `flat` is spent on each kilometre and `climb` on each metre gained. `regen` is recovered from
// each metre lost.
pub data Truck { flat: Rate, climb: Rate, regen: Rate } where regen < climb

// The model itself, in nanowatt-hours. It's negative if the drive charges the battery. Its 1000 is
// the metres in a kilometre, written out so that it checks the code's constant.
pub spec fn model_energy(truck: Truck, length: Int, climb: Int, descent: Int) -> Int {
  truck.flat * length + 1000 * (truck.climb * climb - truck.regen * descent)
}

// The model's estimates for driving over these points and these hills, in each direction.
pub spec fn forward_energy(truck: Truck, points: [Point], hills: Int) -> Int {
  model_energy(truck, length_of(points), total_climb(points) + hills, total_descent(points) + hills)
}

pub spec fn backward_energy(truck: Truck, points: [Point], hills: Int) -> Int {
  model_energy(truck, length_of(points), total_descent(points) + hills, total_climb(points) + hills)
}

// Whether `coded` with these hills added costs at least as much as `surveyed`, in both directions.
pub spec fn covers(truck: Truck, coded: Terrain, hills: Int, surveyed: Terrain) -> Bool {
  model_energy(truck, coded.length, coded.climb + hills, coded.descent + hills)
      >= model_energy(truck, surveyed.length, surveyed.climb, surveyed.descent)
    and model_energy(truck, coded.length, coded.descent + hills, coded.climb + hills)
      >= model_energy(truck, surveyed.length, surveyed.descent, surveyed.climb)
}

// Returns the energy that the drive takes, in nanowatt-hours.
pub fn Truck.energy(self, drive: Terrain) -> i128 {
  claim result == model_energy(self, drive.length, drive.climb, drive.descent)

  @cost(drive) - @full_recovery(drive)
}

// Returns what the drive's length and its climbing take, in nanowatt-hours.
pub fn Truck.cost(self, drive: Terrain) -> i128 {
  i128(@flat) * drive.length + over_height(@climb, drive.climb)
}

// Returns what this truck recovers if all of the descent is real, in nanowatt-hours.
pub fn Truck.full_recovery(self, drive: Terrain) -> i128 { over_height(@regen, drive.descent) }

// Returns what a rate for each metre comes to over this height, in nanowatt-hours.
fn over_height(rate: Rate, millimetres: Int) -> i128 {
  metres_per_kilometre * i128(rate) * millimetres
}

// Whether `truck` gets back more of what it spends on a climb than `other` does.
pub spec fn has_higher_ratio(truck: Truck, other: Truck) -> Bool {
  truck.regen * other.climb > other.regen * truck.climb
}

// The most that a compressed road's slopes can really take from a truck with a higher ratio.
pub spec fn worst_slope_energy(truck: Truck, climb: Int, descent: Int, packed_for: Truck) -> Int {
  slopes = model_energy(packed_for, 0, climb, descent)
  if slopes < 0 and packed_for.regen > 0 {
    (slopes * truck.regen).ceil_div(packed_for.regen)
  } else {
    (slopes * truck.climb).ceil_div(packed_for.climb)
  }
}

// Returns what this truck can count on recovering from a compressed road, in nanowatt-hours.
//
// A moved junction can give a road descent that it doesn't have, and the hidden climbing only pays
// for that at `packed_for`'s ratio of regen to climb. For a truck with a higher ratio, all that's
// known is that the real slopes take `packed_for` no more than these do. If they use energy, that
// at worst all goes on climbing, and if they give some, it at worst all comes from descending.
pub fn Truck.sure_recovery(self, drive: Terrain, packed_for: Truck) -> i128 {
  claim result
    == if has_higher_ratio(self, packed_for) {
      model_energy(self, 0, drive.climb, 0)
        - worst_slope_energy(self, drive.climb, drive.descent, packed_for)
    } else {
      -model_energy(self, 0, 0, drive.descent)
    }

  claim result <= -model_energy(self, 0, 0, drive.descent)

  if @regen * packed_for.climb <= packed_for.regen * @climb { return @full_recovery(drive) }

  slopes = packed_for.energy(Terrain { ..drive, length: 0 })
  least_gain = if slopes >= 0 {
    (-slopes * @climb).floor_div(packed_for.climb)
  } else {
    (-slopes * @regen).floor_div(packed_for.regen)
  }

  over_height(@climb, drive.climb) + least_gain
}

// Returns the fewest steps of hidden climbing that make `coded` cost as much as `surveyed`, both
// ways.
//
// That can be more than the climbing that was smoothed away. Rounding a junction tilts the road,
// which makes one direction cheaper, and a hill only costs the part of its climb that isn't
// recovered.
pub fn Truck.hidden_steps_needed(self, coded: Terrain, surveyed: Terrain, step: Int) -> Int {
  require coded.length == surveyed.length, step > 0
  proved require step <= max_sample_height
  proved require surveyed.climb <= max_surveyed_climb, surveyed.descent <= max_surveyed_climb
  proved require (surveyed.climb - surveyed.descent).abs() <= 4 * max_sample_height
  proved require (coded.climb - coded.descent).abs() <= 4 * max_sample_height
  claim never panics
  claim result * step <= max_hidden
  claim result >= 0 and covers(self, coded, result * step, surveyed)
  claim result == 0 or not covers(self, coded, (result - 1) * step, surveyed)

  forward = @energy(surveyed) - @energy(coded)
  backward = @energy(surveyed.reversed()) - @energy(coded.reversed())
  shortfall = max(forward, backward)
  if shortfall <= 0 { return 0 }

  energy_per_step = over_height(@climb - @regen, step)
  proof shortfall_is_bounded(self, coded, surveyed)
  proof quotient_is_bounded(
    shortfall,
    metres_per_kilometre * (@climb - @regen),
    step,
    max_hidden - max_sample_height,
  )
  Int((shortfall + energy_per_step - 1) / energy_per_step)
}

// Whatever the rates are, a road that costs enough in both directions has lost none of its
// climbing.
pub proof fn covering_keeps_the_climbing(
  truck: Truck,
  coded: Terrain,
  hills: Int,
  surveyed: Terrain,
) {
  require coded.length == surveyed.length, covers(truck, coded, hills, surveyed)
  claim coded.climb + hills >= surveyed.climb and coded.descent + hills >= surveyed.descent
}

// A road that was packed for one truck costs any other at least as much as its samples do, so long
// as one with a higher ratio takes the worst of its slopes. Each pair is a climb and a descent.
pub proof fn covering_serves_any_truck(
  truck: Truck,
  packed_for: Truck,
  coded: (Int, Int),
  surveyed: (Int, Int),
) {
  require 0 <= surveyed.0 <= coded.0, 0 <= surveyed.1 <= coded.1
  require model_energy(packed_for, 0, coded.0, coded.1)
    >= model_energy(packed_for, 0, surveyed.0, surveyed.1)
  claim model_energy(truck, 0, surveyed.0, surveyed.1)
    <= if has_higher_ratio(truck, packed_for) {
      worst_slope_energy(truck, coded.0, coded.1, packed_for)
    } else {
      model_energy(truck, 0, coded.0, coded.1)
    }

  (climb, descent) = surveyed
  real = model_energy(truck, 0, climb, descent)
  slopes = model_energy(packed_for, 0, coded.0, coded.1)
  if has_higher_ratio(truck, packed_for) {
    // Scaled to match either of this truck's rates, `packed_for` does worse on the other.
    mul_monotonic(packed_for.regen * truck.climb, truck.regen * packed_for.climb, descent)
    mul_monotonic(model_energy(packed_for, 0, climb, descent), slopes, truck.climb)
    mul_monotonic(packed_for.regen * truck.climb, truck.regen * packed_for.climb, climb)
    mul_monotonic(model_energy(packed_for, 0, climb, descent), slopes, truck.regen)

    // So both scalings are bounds, and worst_slope_energy may take either.
    prove real * packed_for.climb <= slopes * truck.climb
      and real * packed_for.regen <= slopes * truck.regen
  } else {
    // The climbing that was added pays for the descent that was, as it does for `packed_for`.
    (added_climb, added_descent) = (coded.0 - climb, coded.1 - descent)
    mul_monotonic(packed_for.regen * added_descent, packed_for.climb * added_climb, truck.climb)
  }
}
