fn road(cost: Int, recovery: Int) -> Load {
  Load { cost: cost * milliwatt_hour, recovery: recovery * milliwatt_hour, is_road: true }
}

fn level(lowest: Int, charge: Int) -> Level {
  Level { lowest: lowest * milliwatt_hour, charge: charge * milliwatt_hour }
}

const battery = Battery { capacity: 100, reserve: 10 }

test "a hill costs all that it takes to climb, and its descent is recovered separately" {
  truck = Truck { flat: 1_000_000, climb: 125_000, regen: 75_000 }
  hill = Terrain { length: 20_000_000, climb: 600_000, descent: 400_000 }
  expect Load.of_road(truck, hill) == road(95_000_000, 30_000_000)
}

test "a battery can run out before a crest, and be well above the reserve after it" {
  expect battery.judge(60, [road(50, 40)]).first_failure is none
  expect battery.judge(59, [road(50, 40)])
    == Outcome { levels: [level(9, 49)], lowest_road: 0, first_failure: 0 }
}

test "a full battery takes nothing more, from a descent or a stop" {
  expect battery.judge(90, [road(5, 40), Load.of_stop(2), Load.of_stop(50)]).levels
    == [level(85, 95), level(95, 97), level(97, 100)]
}

test "a trip goes on after it fails, and the earliest of its lowest roads is named" {
  outcome = battery.judge(20, [road(5, 0), road(10, 0), road(25, 5), road(5, 0)])
  expect outcome.levels == [level(15, 15), level(5, 5), level(-20, -15), level(-20, -20)]
  expect (outcome.first_failure, outcome.lowest_road) == (1, 2)
}

test "a stop neither fails nor counts as the lowest" {
  expect battery.judge(0, [Load.of_stop(30), road(20, 0)])
    == Outcome { levels: [level(0, 30), level(10, 10)], lowest_road: 1, first_failure: none }
}

test "a nanowatt-hour decides whether a road fails, and which is lowest" {
  outcome = battery.judge(20, [road(10, 0), Load { cost: 1, recovery: 0, is_road: true }])
  expect (outcome.first_failure, outcome.lowest_road) == (1, 1)
}
