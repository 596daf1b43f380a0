// What a trip does to the truck's battery, at worst.
//
// The file doesn't say in what order a road climbs and descends. So its lowest assumes that all the
// climbing comes first, and the charge after it assumes that all the descent does, while the
// battery may be too full to take it.
import ./energy { Charge, Truck, milliwatt_hour }
import ./terrain { Terrain }

// In nanowatt-hours.
pub type Energy = i128 where it >= 0

// What a road or a stop takes from the battery, and what it offers back.
pub data Load { cost: Energy, recovery: Energy, is_road: Bool }

pub fn Load.of_road(truck: Truck, drive: Terrain) -> Load {
  Load {
    cost: i128(truck.flat) * drive.length + 1000 * i128(truck.climb) * drive.climb,
    recovery: 1000 * i128(truck.regen) * drive.descent,
    is_road: true,
  }
}

pub fn Load.of_stop(added: Charge) -> Load {
  Load { cost: 0, recovery: added * milliwatt_hour, is_road: false }
}

pub data Battery { capacity: Charge, reserve: Charge } where reserve <= capacity

// The least that the battery holds during a load, and what it holds afterward, in nanowatt-hours.
pub data Level { lowest: i128, charge: i128 }

// There's a level for each load, and the roads are given by their positions among those.
pub data Outcome { levels: List<Level>, lowest_road: Size, first_failure: Size?, needed: Charge? }

pub fn Battery.judge(self, start: Charge, loads: [Load]) -> Outcome {
  require start <= @capacity, loads.any(load => load.is_road)

  levels = @levels(start, loads)
  Outcome {
    lowest_road: lowest_road(loads, levels),
    first_failure: @first_failure(loads, levels),
    needed: @least_start(loads),
    levels,
  }
}

fn Battery.levels(self, start: Charge, loads: [Load]) -> List<Level> {
  var levels = List<Level>(), charge: i128 = start * milliwatt_hour
  for load in loads {
    lowest = charge - load.cost
    charge = min(@capacity * milliwatt_hour, charge + load.recovery) - load.cost
    levels.push(Level { lowest, charge })
  }

  levels
}

fn Battery.first_failure(self, loads: [Load], levels: [Level]) -> Size? {
  require levels.size == loads.size

  for i, load in loads {
    if load.is_road and levels[i].lowest < @reserve * milliwatt_hour { return i }
  }

  none
}

// Of a tie, this returns the earliest.
fn lowest_road(loads: [Load], levels: [Level]) -> Size {
  require levels.size == loads.size

  var lowest = loads.find_where(load => load.is_road) else panic("every trip has a road")
  for i, load in loads {
    if load.is_road and levels[i].lowest < levels[lowest].lowest { lowest = i }
  }

  lowest
}

// Returns the least starting charge with which the trip passes, or none if none is enough.
//
// A charge is held down either by what the truck started with, or by the last time that the battery
// was full. No start does better against the second than a full one. If that passes, only the first
// matters, and the start has to cover each road as if the battery had no limit.
fn Battery.least_start(self, loads: [Load]) -> Charge? {
  if @first_failure(loads, @levels(@capacity, loads)) is not none { return none }

  var needed: i128 = 0, used: i128 = 0
  for load in loads {
    if load.is_road {
      needed = max(needed, used + load.cost + @reserve * milliwatt_hour)
    }

    used += load.cost - load.recovery
  }

  Int((needed + milliwatt_hour - 1) / milliwatt_hour)
}
