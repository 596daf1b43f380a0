import ./made_up { lorry }

fn road(cost: Int, recovery: Int) -> Load {
  Load { cost: cost * milliwatt_hour, recovery: recovery * milliwatt_hour, is_road: true }
}

fn level(lowest: Int, charge: Int) -> Level {
  Level { lowest: lowest * milliwatt_hour, charge: charge * milliwatt_hour }
}

const battery = Battery { capacity: 100, reserve: 10 }

test "a hill costs all that it takes to climb, and its descent is recovered separately" {
  hill = Terrain { length: 20_000_000, climb: 600_000, descent: 400_000 }
  expect Load.of_road(lorry, hill, lorry) == road(95_000_000, 30_000_000)
}

test "a battery can run out before a crest, and be well above the reserve after it" {
  expect battery.judge(60, [road(50, 40)]).first_failure is none
  expect battery.judge(59, [road(50, 40)])
    == Outcome { levels: [level(9, 49)], lowest_road: 0, first_failure: 0, needed: 60 }
}

test "a full battery takes nothing more, from a descent or a stop" {
  expect battery.judge(90, [road(5, 40), Load.of_stop(2), Load.of_stop(50)]).levels
    == [level(85, 95), level(95, 97), level(97, 100)]
}

test "a trip goes on after it fails, and the earliest of its lowest roads is named" {
  outcome = battery.judge(20, [road(5, 0), road(10, 0), road(25, 5), road(5, 0)])
  expect outcome.levels == [level(15, 15), level(5, 5), level(-20, -15), level(-20, -20)]
  expect (outcome.first_failure, outcome.lowest_road) == (1, 2)
}

test "a stop neither fails nor counts as the lowest" {
  expect battery.judge(0, [Load.of_stop(30), road(20, 0)]) == Outcome {
    levels: [level(0, 30), level(10, 10)],
    lowest_road: 1,
    first_failure: none,
    needed: 0,
  }
}

test "a nanowatt-hour decides whether a road fails, and which is lowest" {
  outcome = battery.judge(20, [road(10, 0), Load { cost: 1, recovery: 0, is_road: true }])
  expect (outcome.first_failure, outcome.lowest_road) == (1, 1)
}

test "no start is enough if the battery can't hold what a later stretch takes" {
  expect battery.least_start([road(5, 500), road(85, 0)]) == 15
  expect battery.least_start([road(5, 500), road(86, 0)]) is none
}

// Quarters of a milliwatt-hour, so that what's needed often has to be rounded.
type Quarters = Int where 0 <= it <= 40
type SmallCharge = Int where 0 <= it <= 20
type DrawnLoad = road(cost: Quarters, recovery: Quarters) | stop(SmallCharge)
type DrawnLoads = List<DrawnLoad> where it.size <= 6

test "the starts that pass are just those from the needed one up" (
  drawn: DrawnLoads,
  reserve: SmallCharge,
  room: SmallCharge,
) {
  loads = drawn.map(load => match load {
    :road(cost, recovery) => Load {
      cost: 250_000 * cost,
      recovery: 250_000 * recovery,
      is_road: true,
    }
    :stop(added) => Load.of_stop(added)
  })

  small = Battery { capacity: reserve + room, reserve }
  needed = small.least_start(loads)
  expect (needed else 0) <= small.capacity
  for start in 0..=small.capacity {
    passes = small.first_failure(loads, small.levels(start, loads)) is none
    expect passes == (needed is some(least) and start >= least)
  }
}
