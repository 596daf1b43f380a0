import ./made_up { SmallHeight, Strides, every_ten_metres, samples_from }

const usual = Precision { step: 100, tolerance: 1000 }
const lorry = Truck { flat: 1_000_000, climb: 125_000, regen: 75_000 }

fn compressed(heights: [Int]) -> Profile {
  samples = every_ten_metres(heights)
  ends = Ends {
    start: usual.round(samples[0].height),
    finish: usual.round(samples[samples.size - 1].height),
  }

  compress(samples, ends, usual, lorry)
}

test "small hills are recorded in the span that hides them" {
  profile = compressed([0, 300, 0, 400, 0, 5000, 10_000, 10_000, 9800, 10_000])
  expect profile.points.map(point => Int(point.distance)) == [0, 40_000, 60_000, 90_000]
  expect profile.hidden == [700, 0, 200]
}

test "a steady climb hides nothing" { expect compressed([0, 1200, 1900, 3000]).hidden == [0] }

test "a peak that rounding lowers is made up for" {
  profile = compressed([0, 5049, 0])
  expect profile.points[1].height == 5000 and profile.hidden == [0, 100]
}

test "hills smaller than a step aren't each rounded up" {
  // There are four hills of 20 mm, with a steep climb after each.
  heights = [0, 1, 2, 3].flat_map(i => [9000 * i, 9000 * i + 20, 9000 * i]) + [36_000]
  expect compressed(heights).hidden == [100, 0, 0, 0, 0, 0, 0, 0]
}

// Drives over the points one at a time, and then over each hidden hill.
fn plain_energy(truck: Truck, points: [Point], hills: [Int]) -> Int {
  var used = 0
  for i in 1..points.size {
    rise = Int(points[i].height) - points[i - 1].height
    used += truck.flat * (Int(points[i].distance) - points[i - 1].distance).abs()
    used += 1000 * rise * if rise > 0 { truck.climb } else { truck.regen }
  }

  for hill in hills {
    used += 1000 * hill * truck.climb - 1000 * hill * truck.regen
  }

  used
}

type SmallMargin = Int where 1 <= it <= 20

test "a plain drive over the result never uses less energy, in either direction" (
  strides: Strides,
  start: SmallHeight,
  finish: SmallHeight,
  step: SmallMargin,
  flat: u8,
  regen: u8,
  loss: u8,
) {
  truck = Truck { flat, climb: 1 + Int(regen) + loss, regen }
  samples = samples_from(strides)
  ends = Ends { start: i32(start), finish: i32(finish) }
  profile = compress(samples, ends, Precision { step, tolerance: 10 }, truck)

  forward = plain_energy(truck, profile.points, profile.hidden)
  backward = plain_energy(truck, profile.points.reversed(), profile.hidden)
  expect forward >= plain_energy(truck, samples, [])
  expect backward >= plain_energy(truck, samples.reversed(), [])
  expect forward == truck.energy(profile.terrain())
  expect backward == truck.energy(profile.terrain().reversed())
  expect profile.hidden.all(hill => hill % step == 0)
}
