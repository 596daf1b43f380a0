// The text that the commands print: what compression did to each road's energy, and what a network
// holds.
import parallel
import ./energy { Truck }
import ./network { Network }
import ./survey
import ./terrain { Terrain }

// Energies are in nanowatt-hours.
data Estimate { surveyed: i128, compressed: i128 }
data Comparison { forward: Estimate, backward: Estimate }

fn Estimate.extra(self) -> i128 { @compressed - @surveyed }

fn compare(truck: Truck, surveyed: survey.Road, compressed: network.Road) -> Comparison {
  before = Terrain.along(surveyed.samples)
  after = compressed.profile.terrain()
  Comparison {
    forward: Estimate { surveyed: truck.energy(before), compressed: truck.energy(after) },
    backward: Estimate {
      surveyed: truck.energy(before.reversed()),
      compressed: truck.energy(after.reversed()),
    },
  }
}

const heading = "road,length_m,samples,breakpoints,hidden_climb_m,"
  + "forward_wh,forward_extra_wh,backward_wh,backward_extra_wh\n"

// Writes a row of CSV for each road.
pub fn write_rows<E>(surveyed: [survey.Road], network: Network, print: fn([u8]) fails E) fails E {
  require surveyed.size == network.roads.size

  print(heading)
  pieces = in_pieces(surveyed.size, (i, edit text) => {
    add_row(edit text, network.truck, surveyed[i], network.roads[i])
  })

  for piece in pieces { print(piece) }
}

fn add_row(edit text: Text, truck: Truck, surveyed: survey.Road, road: network.Road) {
  text.add("{road.id},{metres(road.profile.finish().distance)},{surveyed.samples.size},")
  text.add("{road.profile.points.size},{metres(road.profile.hidden.sum())}")
  comparison = compare(truck, surveyed, road)
  for estimate in [comparison.forward, comparison.backward] {
    text.add(",{watt_hours(estimate.compressed)},{watt_hours(estimate.extra())}")
  }

  text.push('\n')
}

pub fn summary(surveyed: [survey.Road], network: Network, file_size: Int) -> Text {
  require surveyed.size == network.roads.size

  roads = surveyed.size.with_noun("road", "roads")
  junctions = network.junctions.size.with_noun("junction", "junctions")
  samples = surveyed.sum(road => road.samples.size).with_commas()
  kept = network.roads.sum(road => road.profile.points.size).with_commas()
  size = "{file_size.with_commas()} bytes, with {kept} breakpoints for {samples} samples"
  comparisons =
    parallel.filled_by(surveyed.size, i => compare(network.truck, surveyed[i], network.roads[i]))
  var lines: List<Text> = [
    "{roads} and {junctions} in {size}",
    total_line("forward", comparisons, comparison => comparison.forward),
    total_line("backward", comparisons, comparison => comparison.backward),
  ]

  if largest_shift(surveyed, network) is some(shift) {
    place = "road {shift.road} at junction {shift.junction}"
    lines.push("largest change at a junction: {metres(shift.size)} m, to {place}")
  }

  lines.join("\n")
}

fn total_line(direction: Str, comparisons: [Comparison], pick: fn(Comparison) -> Estimate) -> Text {
  var total: i128 = 0, extra: i128 = 0
  for comparison in comparisons {
    estimate = pick(comparison)
    total += estimate.compressed
    extra += estimate.extra()
  }

  "{direction}: {watt_hours(total)} Wh, which is {watt_hours(extra)} Wh more than the samples give"
}

// How far a road's end was moved to meet its junction. A large shift points to a fault in the
// survey, such as a bridge that's joined to the road below it.
data Shift { size: Int, road: survey.Id, junction: survey.Id }

fn largest_shift(surveyed: [survey.Road], network: Network) -> Shift? {
  var largest: Shift? = none
  for i, road in surveyed {
    profile = network.roads[i].profile
    start = profile.start().height - road.samples[0].height
    finish = profile.finish().height - road.samples[road.samples.size - 1].height
    for (junction, change) in [(road.from, start), (road.to, finish)] {
      size = Int(change).abs()
      if size > (largest?.size else 0) { largest = Shift { size, road: road.id, junction } }
    }
  }

  largest
}

// Writes all that the network holds, and the energy that it gives for each road.
pub fn write_listing<E>(network: Network, print: fn([u8]) fails E) fails E {
  truck = network.truck
  print("truck flat {thousandths(truck.flat)} climb {thousandths(truck.climb)}")
  print(" regen {thousandths(truck.regen)}\nstep {metres(network.step)}\n")
  for junction in network.junctions { print("junction {junction.id} {metres(junction.height)}\n") }

  pieces =
    in_pieces(network.roads.size, (i, edit text) => add_road(edit text, network.roads[i], network))
  for piece in pieces { print(piece) }
}

fn add_road(edit text: Text, road: network.Road, network: Network) {
  drive = road.profile.terrain()
  text.add("road {road.id} {network.junctions[road.from].id} {network.junctions[road.to].id}")
  text.add(" forward {watt_hours(network.truck.energy(drive))}")
  text.add(" backward {watt_hours(network.truck.energy(drive.reversed()))}")
  for i, point in road.profile.points {
    text.add(" {metres(point.distance)}:{metres(point.height)}")
    if road.profile.hidden.get(i) is some(hills) and hills > 0 { text.add(" ~{metres(hills)}") }
  }

  text.push('\n')
}

const items_per_piece = 1024

// Writes the text for items 0 to count - 1 on all cores, and returns it in order.
fn in_pieces(count: Size, add: pure fn(Int, edit Text)) -> List<Text> {
  parallel.filled_by(count.ceil_div(items_per_piece), piece => {
    var text = ""
    first = piece * items_per_piece
    for i in first..min(first + items_per_piece, count) { add(i, edit text) }
    text
  })
}

fn metres(millimetres: Int) -> Text { thousandths(millimetres) }

// Rounds up to a thousandth, so that even the printed estimate isn't too hopeful.
fn watt_hours(nanowatt_hours: i128) -> Text { thousandths(-(-nanowatt_hours).floor_div(1_000_000)) }

fn thousandths(count: i128) -> Text {
  size = count.abs()
  "{if count < 0 { "-" } else { "" }}{size / 1000}.{Int(size % 1000).zero_pad(3)}"
}

test watt_hours {
  0                => "0.000"
  1                => "0.001"
  1_250_000_000    => "1.250"
  -1_999_999       => "-0.001"
  -999_999         => "0.000"
  i128.max_value() => "170141183460469231731687303715.885"
}
