import ./made_up { SmallHeight, SmallMargin, Strides, every_ten_metres, lorry, samples_from, usual }

fn compressed(heights: [Int]) -> Profile {
  samples = every_ten_metres(heights)
  ends = Ends {
    start: usual.round(samples[0].height),
    finish: usual.round(samples[samples.size - 1].height),
  }

  compress(samples, ends, usual, lorry)
}

test "small hills are recorded in the span that hides them" {
  profile = compressed([0, 300, 0, 400, 0, 5000, 10_000, 10_000, 9800, 10_000])
  expect profile.points.map(point => Int(point.distance)) == [0, 40_000, 60_000, 90_000]
  expect profile.hidden == [700, 0, 200]
}

test "a moved junction doesn't push a hill out of its span" {
  samples = every_ten_metres([0, 0, 5000, 5300, 5000, 5400, 5000, 10_000, 20_000])
  profile = compress(samples, Ends { start: -8000, finish: 20_000 }, usual, lorry)
  expect profile.points.map(point => Int(point.distance) / 10_000) == [0, 1, 2, 6, 7, 8]

  // Backward, the extra 8 m of descent recovers 600 Wh, which takes 12 m of hills to make up.
  expect profile.hidden == [0, 0, 700, 0, 12_000]
}

test "peaks that rounding raises don't push a later hill out of its span" {
  raised = [0, 5050, 0, 5050, 0, 5050, 0, 5050]
  lowered = [5049, 0, 5049, 0, 5049, 0, 5049, 0]
  profile = compressed(raised + [0, 200, 0] + lowered)
  expect profile.points[8].distance == 80_000 and profile.points[9].distance == 100_000
  expect profile.hidden[8] == 200 and profile.hidden.sum() == 200
}

test "if the road needs less than its hills, the later spans go short" {
  // Raising both ends adds a climb of 400 mm, which stands in for that much of the hills.
  samples = every_ten_metres([5000, 0, 500, 0, -5000, 0, 300, 0, 5000])
  profile = compress(samples, Ends { start: 5400, finish: 5400 }, usual, lorry)
  expect profile.points.map(point => Int(point.distance) / 10_000) == [0, 1, 3, 4, 5, 7, 8]
  expect profile.hidden == [0, 400, 0, 0, 0, 0]
}

test "a steady climb hides nothing" { expect compressed([0, 1200, 1900, 3000]).hidden == [0] }

test "a peak that rounding lowers is made up for" {
  profile = compressed([0, 5049, 0])
  expect profile.points[1].height == 5000 and profile.hidden == [0, 100]
}

test "hills smaller than a step aren't each rounded up" {
  // There are four hills of 20 mm, with a steep climb after each.
  heights = [0, 1, 2, 3].flat_map(i => [9000 * i, 9000 * i + 20, 9000 * i]) + [36_000]
  expect compressed(heights).hidden == [100, 0, 0, 0, 0, 0, 0, 0]
}

// Drives over the points one at a time, and then over each hidden hill.
fn plain_energy(truck: Truck, points: [Point], hills: [Int]) -> Int {
  var used = 0
  for i in 1..points.size {
    rise = Int(points[i].height) - points[i - 1].height
    used += truck.flat * (Int(points[i].distance) - points[i - 1].distance).abs()
    used += 1000 * rise * if rise > 0 { truck.climb } else { truck.regen }
  }

  for hill in hills {
    used += 1000 * hill * truck.climb - 1000 * hill * truck.regen
  }

  used
}

test "a plain drive over the result never uses less energy, in either direction" (
  strides: Strides,
  start: SmallHeight,
  finish: SmallHeight,
  step: SmallMargin,
  flat: u8,
  regen: u8,
  loss: u8,
) {
  truck = Truck { flat, climb: 1 + Int(regen) + loss, regen }
  samples = samples_from(strides)
  ends = Ends { start: i32(start), finish: i32(finish) }
  profile = compress(samples, ends, Precision { step, tolerance: 10 }, truck)

  forward = plain_energy(truck, profile.points, profile.hidden)
  backward = plain_energy(truck, profile.points.reversed(), profile.hidden)
  expect forward >= plain_energy(truck, samples, [])
  expect backward >= plain_energy(truck, samples.reversed(), [])
  expect forward == truck.energy(profile.terrain())
  expect backward == truck.energy(profile.terrain().reversed())
  expect profile.hidden.all(hill => hill % step == 0)
}

// Adds up the rises and the falls between two distances. What goes up and also comes down is hills.
fn plain_hills(samples: [Point], from: Int, to: Int) -> Int {
  var up = 0, down = 0
  for i in 1..samples.size {
    if samples[i - 1].distance < from or samples[i].distance > to { continue }
    rise = Int(samples[i].height) - samples[i - 1].height
    if rise > 0 { up += rise } else { down -= rise }
  }

  min(up, down)
}

test "each span has its own hills, to within a step, until the road's total runs out" (
  strides: Strides,
  start: SmallHeight,
  finish: SmallHeight,
  step: SmallMargin,
) {
  samples = samples_from(strides)
  ends = Ends { start: i32(start), finish: i32(finish) }
  profile = compress(samples, ends, Precision { step, tolerance: 10 }, lorry)

  for span, share in profile.hidden {
    hills = plain_hills(samples, profile.points[span].distance, profile.points[span + 1].distance)
    if span < profile.hidden.size - 1 { expect share < hills + step }
    if profile.hidden[span + 1..].sum() > 0 { expect share > hills - step }
  }
}
