// What a trip does to the truck's battery, at worst.
//
// The file doesn't say in what order a road climbs and descends. So its lowest assumes that all the
// climbing comes first, and the charge after it assumes that all the descent does, while the
// battery may be too full to take it.
part proofs/battery

import ./energy { Charge, Truck, milliwatt_hour }
import ./terrain { Terrain }

// In nanowatt-hours.
pub type Energy = i128 where it >= 0

// What a road or a stop takes from the battery, and what it offers back.
pub data Load { cost: Energy, recovery: Energy, is_road: Bool }

pub fn Load.of_road(truck: Truck, drive: Terrain, packed_for: Truck) -> Load {
  Load { cost: truck.cost(drive), recovery: truck.sure_recovery(drive, packed_for), is_road: true }
}

pub fn Load.of_stop(added: Charge) -> Load {
  Load { cost: 0, recovery: added * milliwatt_hour, is_road: false }
}

pub data Battery { capacity: Charge, reserve: Charge } where reserve <= capacity

// The least that the battery holds during a load, and what it holds afterward, in nanowatt-hours.
pub data Level { lowest: i128, charge: i128 }

// There's a level for each load, and the roads are given by their positions among those.
pub data Outcome { levels: List<Level>, lowest_road: Size, first_failure: Size?, needed: Charge? }

// What the battery holds after these loads. `start` is in milliwatt-hours, as a Charge is.
pub spec fn Battery.charge_after(self, start: Int, loads: [Load]) -> Int {
  last = loads.last() else return start * milliwatt_hour
  before = @charge_after(start, loads[..loads.size - 1])
  min(@capacity * milliwatt_hour, before + last.recovery) - last.cost
}

pub spec fn Battery.lowest_in(self, start: Int, loads: [Load], i: Int) -> Int {
  if 0 <= i < loads.size { @charge_after(start, loads[..i]) - loads[i].cost } else { 0 }
}

// Whether no road's lowest is below the reserve, among the first `count` loads.
pub spec fn Battery.lasts(self, start: Int, loads: [Load], count: Int) -> Bool {
  every i in 0..min(count, loads.size) {
    if loads[i].is_road { @lowest_in(start, loads, i) >= @reserve * milliwatt_hour }
  }
}

pub spec fn Battery.passes(self, start: Int, loads: [Load]) -> Bool {
  @lasts(start, loads, loads.size)
}

pub fn Battery.judge(self, start: Charge, loads: [Load]) -> Outcome {
  require start <= @capacity, loads.any(load => load.is_road)
  claim result.levels.size == loads.size and every i, level in result.levels {
    level.lowest == @lowest_in(start, loads, i)
      and level.charge == @charge_after(start, loads[..i + 1])
  }

  claim is_lowest_road(result.lowest_road, loads, result.levels)
  claim (result.first_failure is none) == @passes(start, loads)
  claim if result.first_failure is some(i) {
    i < loads.size and @lasts(start, loads, i) and not @lasts(start, loads, i + 1)
  }

  // The trip passes with the charge that's needed or with more, and never with less.
  claim (result.needed else 0) <= @capacity
  claim every other in 0..=@capacity {
    @passes(other, loads) == (result.needed is some(least) and other >= least)
  }

  levels = @levels(start, loads)
  Outcome {
    lowest_road: lowest_road(loads, levels),
    first_failure: @first_failure(loads, levels),
    needed: @least_start(loads),
    levels,
  }
}

fn Battery.levels(self, start: Charge, loads: [Load]) -> List<Level> {
  claim result.size == loads.size and every i, level in result {
    level.lowest == @lowest_in(start, loads, i)
      and level.charge == @charge_after(start, loads[..i + 1])
  }

  var levels = List<Level>(), charge: i128 = start * milliwatt_hour
  for load in loads {
    lowest = charge - load.cost
    charge = min(@capacity * milliwatt_hour, charge + load.recovery) - load.cost
    levels.push(Level { lowest, charge })
  }

  levels
}

fn Battery.first_failure(self, loads: [Load], levels: [Level]) -> Size? {
  require levels.size == loads.size

  for i, load in loads {
    if load.is_road and levels[i].lowest < @reserve * milliwatt_hour { return i }
  }

  none
}

// Whether this is the road with the least lowest, and the earliest of a tie.
spec fn is_lowest_road(road: Size, loads: [Load], levels: [Level]) -> Bool {
  road < loads.size
    and levels.size == loads.size
    and loads[road].is_road
    and every i, load in loads {
      if load.is_road {
        levels[road].lowest < levels[i].lowest
          or (levels[road].lowest == levels[i].lowest and road <= i)
      }
    }
}

fn lowest_road(loads: [Load], levels: [Level]) -> Size {
  require levels.size == loads.size
  claim is_lowest_road(result, loads, levels)

  var lowest = loads.find_where(load => load.is_road) else panic("every trip has a road")
  for i, load in loads {
    if load.is_road and levels[i].lowest < levels[lowest].lowest { lowest = i }
  }

  lowest
}

// Returns the least starting charge with which the trip passes, or none if none is enough.
//
// A charge is held down either by what the truck started with, or by the last time that the battery
// was full. No start does better against the second than a full one. If that passes, only the first
// matters, and the start has to cover each road as if the battery had no limit.
fn Battery.least_start(self, loads: [Load]) -> Charge? {
  claim (result else 0) <= @capacity
  claim every start in 0..=@capacity {
    @passes(start, loads) == (result is some(least) and start >= least)
  } by {
    // This is the argument above, for any start.
    passing_takes_a_full_battery_and_enough_at_the_start(self, start, loads)
  }

  // If a full battery passes, then what's needed fits in it.
  proof passing_takes_a_full_battery_and_enough_at_the_start(self, @capacity, loads)
  if @first_failure(loads, @levels(@capacity, loads)) is not none { return none }

  var needed: i128 = 0, used: i128 = 0
  for load in loads {
    if load.is_road {
      needed = max(needed, used + load.cost + @reserve * milliwatt_hour)
    }

    used += load.cost - load.recovery
  }

  Int((needed + milliwatt_hour - 1) / milliwatt_hour)
}
