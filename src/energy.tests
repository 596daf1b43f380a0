import ./made_up { lorry }

const watt_hour = 1_000_000_000

fn kilometre(climb: Int, descent: Int) -> Terrain { Terrain { length: 1_000_000, climb, descent } }

test "energy, worked by hand" {
  expect lorry.energy(kilometre(0, 0)) == 1000 * watt_hour
  expect lorry.energy(kilometre(10_000, 2000)) == (1000 + 1250 - 150) * watt_hour
  expect lorry.energy(kilometre(0, 20_000)) == -500 * watt_hour
}

test "a hill that was smoothed away is put back, rounded up to a step" {
  expect lorry.hidden_steps_needed(kilometre(0, 0), kilometre(700, 700), 100) == 7
  expect lorry.hidden_steps_needed(kilometre(0, 0), kilometre(701, 701), 100) == 8
}

test "a flat road that rounding has tilted needs hidden climbing too" {
  // Downhill, 40 mm recovers 3 Wh. A hill costs 50 Wh a metre, so it takes 60 mm to make up for
  // that.
  expect lorry.hidden_steps_needed(kilometre(40, 0), kilometre(0, 0), 1) == 60
  expect lorry.hidden_steps_needed(kilometre(0, 40), kilometre(0, 0), 1) == 60
}

test "a road that already costs enough gets none" {
  expect lorry.hidden_steps_needed(kilometre(500, 300), kilometre(500, 300), 100) == 0
  expect lorry.hidden_steps_needed(kilometre(600, 400), kilometre(500, 300), 100) == 0
}

test "a truck with no higher a ratio of regen to climb recovers from all of a descent" {
  (climb, regen) = each((125, 75), (250, 150), (125, 0), (200, 100))
  other = Truck { flat: 0, climb: 1000 * climb, regen: 1000 * regen }
  expect other.sure_recovery(kilometre(40_000, 30_000), lorry) == 30 * regen * watt_hour
}

// This one recovers 80% of what it spends on a climb, and `lorry` recovers 60%.
const thrifty = Truck { flat: 0, climb: 100_000, regen: 80_000 }

test "a higher ratio only counts for descent that the road's climbing can't be paying for" {
  // 30 m of climbing pays for 50 m of descent, from which 60 Wh a metre is certain.
  expect thrifty.sure_recovery(kilometre(30_000, 20_000), lorry) == 20 * 60 * watt_hour
  expect thrifty.sure_recovery(kilometre(30_000, 50_000), lorry) == 50 * 60 * watt_hour
  expect thrifty.sure_recovery(kilometre(30_000, 70_000), lorry) == (50 * 60 + 20 * 80) * watt_hour
  expect thrifty.sure_recovery(kilometre(0, 70_000), lorry) == 70 * 80 * watt_hour
}

test "no descent is certain on a road that was packed with no regen" {
  expect thrifty.sure_recovery(kilometre(each(0, 30_000), 70_000), Truck { ..lorry, regen: 0 }) == 0
}

test "what's certain is rounded down, and fits at the limits of every number" {
  packed_for = Truck { flat: 0, climb: 7, regen: 3 }
  other = Truck { flat: 0, climb: 2, regen: 1 }
  expect other.sure_recovery(kilometre(1, 1), packed_for) == 857
  expect other.sure_recovery(kilometre(1, 3), packed_for) == 2666

  most = Int.max_value()
  best = Truck { flat: max_rate, climb: max_rate, regen: max_rate - 1 }
  next_best = Truck { ..best, regen: max_rate - 2 }
  expect best.sure_recovery(kilometre(most, 0), next_best) == 0
  expect best.sure_recovery(kilometre(0, most), next_best) == 1000 * i128(best.regen) * most
}
