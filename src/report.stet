// The text that the commands print: what compression did to each road's energy, what a network
// holds, and how the battery fares on a trip.
import parallel
import ./battery { Level, Outcome }
import ./energy { Truck, backward_energy, forward_energy, milliwatt_hour }
import ./network { Network }
import ./survey
import ./terrain { Terrain }
import ./trip { Step }

// Energies are in nanowatt-hours.
data Estimate { surveyed: i128, compressed: i128 }
data Comparison { forward: Estimate, backward: Estimate }

fn Estimate.extra(self) -> i128 { @compressed - @surveyed }

spec fn forward_estimate(truck: Truck, road: network.Road) -> Int {
  forward_energy(truck, road.profile.points, road.profile.hidden.sum())
}

spec fn backward_estimate(truck: Truck, road: network.Road) -> Int {
  backward_energy(truck, road.profile.points, road.profile.hidden.sum())
}

fn compare(truck: Truck, surveyed: survey.Road, compressed: network.Road) -> Comparison {
  claim result.forward.surveyed == forward_energy(truck, surveyed.samples, 0)
  claim result.backward.surveyed == backward_energy(truck, surveyed.samples, 0)
  claim result.forward.compressed == forward_estimate(truck, compressed)
  claim result.backward.compressed == backward_estimate(truck, compressed)

  before = Terrain.along(surveyed.samples)
  after = compressed.profile.terrain()
  Comparison {
    forward: Estimate { surveyed: truck.energy(before), compressed: truck.energy(after) },
    backward: Estimate {
      surveyed: truck.energy(before.reversed()),
      compressed: truck.energy(after.reversed()),
    },
  }
}

const heading = "road,length_m,samples,breakpoints,hidden_climb_m,"
  + "forward_wh,forward_extra_wh,backward_wh,backward_extra_wh\n"

// Writes a row of CSV for each road.
pub fn write_rows<E>(surveyed: [survey.Road], network: Network, print: fn([u8]) fails E) fails E {
  require surveyed.size == network.roads.size

  print(heading)
  pieces = in_pieces(surveyed.size, (i, edit text) => {
    add_row(edit text, network.truck, surveyed[i], network.roads[i])
  })

  for piece in pieces { print(piece) }
}

fn add_row(edit text: Text, truck: Truck, surveyed: survey.Road, road: network.Road) {
  text.add("{road.id},{metres(road.profile.finish().distance)},{surveyed.samples.size},")
  text.add("{road.profile.points.size},{metres(road.profile.hidden.sum())}")
  comparison = compare(truck, surveyed, road)
  for estimate in [comparison.forward, comparison.backward] {
    text.add(",{watt_hours(estimate.compressed)},{watt_hours(estimate.extra())}")
  }

  text.push('\n')
}

pub fn summary(surveyed: [survey.Road], network: Network, file_size: Int) -> Text {
  require surveyed.size == network.roads.size

  roads = surveyed.size.with_noun("road", "roads")
  junctions = network.junctions.size.with_noun("junction", "junctions")
  samples = surveyed.sum(road => road.samples.size).with_commas()
  kept = network.roads.sum(road => road.profile.points.size).with_commas()
  size = "{file_size.with_commas()} bytes, with {kept} breakpoints for {samples} samples"
  total = compare_all(network.truck, surveyed, network.roads)
  var lines: List<Text> = [
    "{roads} and {junctions} in {size}",
    total_line("forward", total.forward),
    total_line("backward", total.backward),
  ]

  if largest_shift(surveyed, network) is some(shift) {
    place = "road {shift.road} at junction {shift.junction}"
    lines.push("largest change at a junction: {metres(shift.size)} m, to {place}")
  }

  lines.join("\n")
}

fn total_line(direction: Str, total: Estimate) -> Text {
  extra = "{watt_hours(total.extra())} Wh more than the samples give"
  "{direction}: {watt_hours(total.compressed)} Wh, which is {extra}"
}

// Adds up the estimates for driving every road once.
fn compare_all(truck: Truck, surveyed: [survey.Road], roads: [network.Road]) -> Comparison {
  require surveyed.size == roads.size
  claim result.forward.surveyed == surveyed.sum(road => forward_energy(truck, road.samples, 0))
  claim result.backward.surveyed == surveyed.sum(road => backward_energy(truck, road.samples, 0))
  claim result.forward.compressed == roads.sum(road => forward_estimate(truck, road))
  claim result.backward.compressed == roads.sum(road => backward_estimate(truck, road))

  comparisons = parallel.filled_by(roads.size, i => compare(truck, surveyed[i], roads[i]))
  Comparison {
    forward: Estimate {
      surveyed: comparisons.sum(road => road.forward.surveyed),
      compressed: comparisons.sum(road => road.forward.compressed),
    },
    backward: Estimate {
      surveyed: comparisons.sum(road => road.backward.surveyed),
      compressed: comparisons.sum(road => road.backward.compressed),
    },
  }
}

// How far a road's end was moved to meet its junction. A large shift points to a fault in the
// survey, such as a bridge that's joined to the road below it.
data Shift { size: Int, road: survey.Id, junction: survey.Id }

spec fn start_moved(surveyed: survey.Road, road: network.Road) -> Int {
  (road.profile.start().height - surveyed.samples[0].height).abs()
}

spec fn finish_moved(surveyed: survey.Road, road: network.Road) -> Int {
  (road.profile.finish().height - surveyed.samples[surveyed.samples.size - 1].height).abs()
}

spec fn is_shift_of(shift: Shift, surveyed: survey.Road, road: network.Road) -> Bool {
  is_start = shift.junction == surveyed.from and shift.size == start_moved(surveyed, road)
  is_finish = shift.junction == surveyed.to and shift.size == finish_moved(surveyed, road)
  shift.road == surveyed.id and (is_start or is_finish)
}

fn largest_shift(surveyed: [survey.Road], network: Network) -> Shift? {
  require surveyed.size == network.roads.size

  // No end moved farther, and so none moved at all if there's no result.
  claim every i in 0..surveyed.size {
    start_moved(surveyed[i], network.roads[i]) <= (result?.size else 0)
      and finish_moved(surveyed[i], network.roads[i]) <= (result?.size else 0)
  }

  // The end that it names did move that far.
  claim if result is some(shift) {
    shift.size > 0
      and any i in 0..surveyed.size { is_shift_of(shift, surveyed[i], network.roads[i]) }
  }

  var largest: Shift? = none
  for i, road in surveyed {
    profile = network.roads[i].profile
    start = profile.start().height - road.samples[0].height
    finish = profile.finish().height - road.samples[road.samples.size - 1].height
    for (junction, change) in [(road.from, start), (road.to, finish)] {
      size = Int(change).abs()
      if size > (largest?.size else 0) { largest = Shift { size, road: road.id, junction } }
    }
  }

  largest
}

// Writes all that the network holds, and the energy that it gives for each road.
pub fn write_listing<E>(network: Network, print: fn([u8]) fails E) fails E {
  truck = network.truck
  print("truck flat {thousandths(truck.flat)} climb {thousandths(truck.climb)}")
  print(" regen {thousandths(truck.regen)}\nstep {metres(network.step)}\n")
  for junction in network.junctions { print("junction {junction.id} {metres(junction.height)}\n") }

  pieces =
    in_pieces(network.roads.size, (i, edit text) => add_road(edit text, network.roads[i], network))
  for piece in pieces { print(piece) }
}

fn add_road(edit text: Text, road: network.Road, network: Network) {
  drive = road.profile.terrain()
  text.add("road {road.id} {network.junctions[road.from].id} {network.junctions[road.to].id}")
  text.add(" forward {watt_hours(network.truck.energy(drive))}")
  text.add(" backward {watt_hours(network.truck.energy(drive.reversed()))}")
  for i, point in road.profile.points {
    text.add(" {metres(point.distance)}:{metres(point.height)}")
    if road.profile.hidden.get(i) is some(hills) and hills > 0 { text.add(" ~{metres(hills)}") }
  }

  text.push('\n')
}

// Writes a row of CSV for each step.
pub fn write_trip<E>(steps: [Step], levels: [Level], network: Network, print: fn([u8]) fails E)
    fails E {
  require steps.size == levels.size

  print("road,junction,distance_m,lowest_wh,charge_wh\n")
  var distance = 0
  for i, step in steps {
    if step.action is :drive(leg) {
      distance += network.roads[leg.road].profile.finish().distance
    }

    print("{road_name(step, network)},{network.junctions[step.junction].id},{metres(distance)},")
    print("{charge_held(levels[i].lowest)},{charge_held(levels[i].charge)}\n")
  }
}

// `held_back` is in nanowatt-hours.
pub fn trip_summary(steps: [Step], outcome: Outcome, held_back: i128, network: Network) -> Text {
  lowest = charge_held(outcome.levels[outcome.lowest_road].lowest)
  var lines: List<Text> = [
    "lowest charge: {lowest} Wh, on road {road_name(steps[outcome.lowest_road], network)}",
    match outcome.needed {
      some(needed) => "needs {thousandths(needed)} Wh at the start"
      none => "no starting charge is enough"
    },
  ]

  if outcome.first_failure is some(i) {
    lines.push("below the reserve on road {road_name(steps[i], network)}, line {steps[i].line}")
  }

  if held_back > 0 {
    advice = "pack for this truck to count more of it"
    lines.push("held back {watt_hours(held_back)} Wh of recovery: {advice}")
  }

  lines.join("\n")
}

fn road_name(step: Step, network: Network) -> Text {
  match step.action {
    :drive(leg) => "{network.roads[leg.road].id}"
    :charge(_) => "charge"
  }
}

const items_per_piece = 1024

// Writes the text for items 0 to count - 1 on all cores, and returns it in order.
fn in_pieces(count: Size, add: pure fn(Int, edit Text)) -> List<Text> {
  parallel.filled_by(count.ceil_div(items_per_piece), piece => {
    var text = ""
    first = piece * items_per_piece
    for i in first..min(first + items_per_piece, count) { add(i, edit text) }
    text
  })
}

fn metres(millimetres: Int) -> Text { thousandths(millimetres) }

// Rounds up to a thousandth, so that even the printed estimate isn't too hopeful.
fn watt_hours(nanowatt_hours: i128) -> Text {
  thousandths(-(-nanowatt_hours).floor_div(milliwatt_hour))
}

// Rounds down, for the same reason.
fn charge_held(nanowatt_hours: i128) -> Text {
  thousandths(nanowatt_hours.floor_div(milliwatt_hour))
}

pub fn thousandths(count: i128) -> Text {
  size = count.abs()
  "{if count < 0 { "-" } else { "" }}{size / 1000}.{Int(size % 1000).zero_pad(3)}"
}

test watt_hours {
  0                => "0.000"
  1                => "0.001"
  1_250_000_000    => "1.250"
  -1_999_999       => "-0.001"
  -999_999         => "0.000"
  i128.max_value() => "170141183460469231731687303715.885"
}

test charge_held {
  999_999       => "0.000"
  1_250_000_000 => "1.250"
  -1            => "-0.001"
  -1_000_000    => "-0.001"
  -1_000_001    => "-0.002"
}
