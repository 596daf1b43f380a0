// 1,000 Wh for each kilometre, 125 Wh for each metre up, and 75 Wh back for each metre down.
const truck = Truck { flat: 1_000_000, climb: 125_000, regen: 75_000 }
const watt_hour = 1_000_000_000

fn kilometre(climb: Int, descent: Int) -> Terrain { Terrain { length: 1_000_000, climb, descent } }

test "energy, worked by hand" {
  expect truck.energy(kilometre(0, 0)) == 1000 * watt_hour
  expect truck.energy(kilometre(10_000, 2000)) == (1000 + 1250 - 150) * watt_hour
  expect truck.energy(kilometre(0, 20_000)) == -500 * watt_hour
}

test "a hill that was smoothed away is put back, rounded up to a step" {
  expect truck.hidden_steps_needed(kilometre(0, 0), kilometre(700, 700), 100) == 7
  expect truck.hidden_steps_needed(kilometre(0, 0), kilometre(701, 701), 100) == 8
}

test "a flat road that rounding has tilted needs hidden climbing too" {
  // Downhill, 40 mm recovers 3 Wh. A hill costs 50 Wh a metre, so it takes 60 mm to make up for
  // that.
  expect truck.hidden_steps_needed(kilometre(40, 0), kilometre(0, 0), 1) == 60
  expect truck.hidden_steps_needed(kilometre(0, 40), kilometre(0, 0), 1) == 60
}

test "a road that already costs enough gets none" {
  expect truck.hidden_steps_needed(kilometre(500, 300), kilometre(500, 300), 100) == 0
  expect truck.hidden_steps_needed(kilometre(600, 400), kilometre(500, 300), 100) == 0
}
