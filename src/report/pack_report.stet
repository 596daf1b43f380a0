// What pack prints: what compression did to each road's energy, and a summary.
import parallel
import ../energy { Truck, backward_energy, forward_energy }
import ../network { Network }
import ../survey
import ../terrain { Terrain }
import ./numbers { metres, watt_hours_rounded_up }
import ./pieces { in_pieces }

// Energies are in nanowatt-hours.
data Estimate { surveyed: i128, compressed: i128 }
data Comparison { forward: Estimate, backward: Estimate }

fn Estimate.extra(self) -> i128 { @compressed - @surveyed }

spec fn forward_estimate(truck: Truck, road: network.Road) -> Int {
  forward_energy(truck, road.profile.points, road.profile.hidden.sum())
}

spec fn backward_estimate(truck: Truck, road: network.Road) -> Int {
  backward_energy(truck, road.profile.points, road.profile.hidden.sum())
}

fn compare(truck: Truck, surveyed: survey.Road, compressed: network.Road) -> Comparison {
  claim result.forward.surveyed == forward_energy(truck, surveyed.samples, 0)
  claim result.backward.surveyed == backward_energy(truck, surveyed.samples, 0)
  claim result.forward.compressed == forward_estimate(truck, compressed)
  claim result.backward.compressed == backward_estimate(truck, compressed)

  before = Terrain.along(surveyed.samples)
  after = compressed.profile.terrain()
  Comparison {
    forward: Estimate { surveyed: truck.energy(before), compressed: truck.energy(after) },
    backward: Estimate {
      surveyed: truck.energy(before.reversed()),
      compressed: truck.energy(after.reversed()),
    },
  }
}

const heading = "road,length_m,samples,breakpoints,hidden_climb_m,"
  + "forward_wh,forward_extra_wh,backward_wh,backward_extra_wh\n"

// Writes a row of CSV for each road.
pub fn write_rows<E>(surveyed: [survey.Road], network: Network, print: fn([u8]) fails E) fails E {
  require surveyed.size == network.roads.size

  print(heading)
  pieces = in_pieces(surveyed.size, (i, edit text) => {
    add_row(edit text, network.truck, surveyed[i], network.roads[i])
  })

  for piece in pieces { print(piece) }
}

fn add_row(edit text: Text, truck: Truck, surveyed: survey.Road, road: network.Road) {
  text.add("{road.id},{metres(road.profile.finish().distance)},{surveyed.samples.size},")
  text.add("{road.profile.points.size},{metres(road.profile.hidden.sum())}")
  comparison = compare(truck, surveyed, road)
  for estimate in [comparison.forward, comparison.backward] {
    text.add(
      ",{watt_hours_rounded_up(estimate.compressed)},{watt_hours_rounded_up(estimate.extra())}"
    )
  }

  text.push('\n')
}

pub fn summary(surveyed: [survey.Road], network: Network, file_size: Int) -> Text {
  require surveyed.size == network.roads.size

  roads = surveyed.size.with_noun("road", "roads")
  junctions = network.junctions.size.with_noun("junction", "junctions")
  samples = surveyed.sum(road => road.samples.size).with_commas()
  kept = network.roads.sum(road => road.profile.points.size).with_commas()
  size = "{file_size.with_commas()} bytes, with {kept} breakpoints for {samples} samples"
  total = compare_all(network.truck, surveyed, network.roads)
  var lines: List<Text> = [
    "{roads} and {junctions} in {size}",
    total_line("forward", total.forward),
    total_line("backward", total.backward),
  ]

  if largest_shift(surveyed, network) is some(shift) {
    place = "road {shift.road} at junction {shift.junction}"
    lines.push("largest change at a junction: {metres(shift.size)} m, to {place}")
  }

  lines.join("\n")
}

fn total_line(direction: Str, total: Estimate) -> Text {
  extra = "{watt_hours_rounded_up(total.extra())} Wh more than the samples give"
  "{direction}: {watt_hours_rounded_up(total.compressed)} Wh, which is {extra}"
}

// Adds up the estimates for driving every road once.
fn compare_all(truck: Truck, surveyed: [survey.Road], roads: [network.Road]) -> Comparison {
  require surveyed.size == roads.size
  claim result.forward.surveyed == surveyed.sum(road => forward_energy(truck, road.samples, 0))
  claim result.backward.surveyed == surveyed.sum(road => backward_energy(truck, road.samples, 0))
  claim result.forward.compressed == roads.sum(road => forward_estimate(truck, road))
  claim result.backward.compressed == roads.sum(road => backward_estimate(truck, road))

  comparisons = parallel.filled_by(roads.size, i => compare(truck, surveyed[i], roads[i]))
  Comparison {
    forward: Estimate {
      surveyed: comparisons.sum(road => road.forward.surveyed),
      compressed: comparisons.sum(road => road.forward.compressed),
    },
    backward: Estimate {
      surveyed: comparisons.sum(road => road.backward.surveyed),
      compressed: comparisons.sum(road => road.backward.compressed),
    },
  }
}

// How far a road's end was moved to meet its junction. A large shift points to a fault in the
// survey, such as a bridge that's joined to the road below it.
data Shift { size: Int, road: survey.Id, junction: survey.Id }

spec fn start_moved(surveyed: survey.Road, road: network.Road) -> Int {
  (road.profile.start().height - surveyed.samples[0].height).abs()
}

spec fn finish_moved(surveyed: survey.Road, road: network.Road) -> Int {
  (road.profile.finish().height - surveyed.samples[surveyed.samples.size - 1].height).abs()
}

spec fn is_shift_of(shift: Shift, surveyed: survey.Road, road: network.Road) -> Bool {
  is_start = shift.junction == surveyed.from and shift.size == start_moved(surveyed, road)
  is_finish = shift.junction == surveyed.to and shift.size == finish_moved(surveyed, road)
  shift.road == surveyed.id and (is_start or is_finish)
}

fn largest_shift(surveyed: [survey.Road], network: Network) -> Shift? {
  require surveyed.size == network.roads.size

  // No end moved farther, and so none moved at all if there's no result.
  claim every i in 0..surveyed.size {
    start_moved(surveyed[i], network.roads[i]) <= (result?.size else 0)
      and finish_moved(surveyed[i], network.roads[i]) <= (result?.size else 0)
  }

  // The end that it names did move that far.
  claim if result is some(shift) {
    shift.size > 0
      and any i in 0..surveyed.size { is_shift_of(shift, surveyed[i], network.roads[i]) }
  }

  var largest: Shift? = none
  for i, road in surveyed {
    profile = network.roads[i].profile
    start = profile.start().height - road.samples[0].height
    finish = profile.finish().height - road.samples[road.samples.size - 1].height
    for (junction, change) in [(road.from, start), (road.to, finish)] {
      size = Int(change).abs()
      if size > (largest?.size else 0) { largest = Shift { size, road: road.id, junction } }
    }
  }

  largest
}
