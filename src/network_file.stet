// The compact file. It's the four bytes "RCP1", these columns (see columns.stet) with no padding
// between them, zeros to fill the last byte, and the CRC-32 of all that, lowest byte first.
//
//   one of 7 numbers   the truck's flat, climb and regen rates, the step, and how many junctions,
//                      roads and bends there are. A bend is a breakpoint that isn't at a junction
//   for each junction  the number of ids skipped since the last one, or since -1
//                      its height minus the last one's, or minus 0 (signed)
//   for each road      the number of ids skipped
//                      its first junction's position minus the last road's, or minus 0 (signed)
//                      its second junction's position minus its first's (signed)
//                      its length
//                      how many bends it has
//   for each bend      its distance from the breakpoint before it
//                      its height above that breakpoint (signed)
//   for each span      its hidden climbing
//
// Distances are in millimetres, and heights and climbing in steps. A signed number is stored as 0,
// 1, 2, 3… for 0, -1, 1, -2…. Roads don't store their ends' heights, so no file can make a junction
// uneven.
import crc
import leb128
import cursor/low_bits { Reader, Writer }
import ./breakpoints { Margin }
import ./columns { Natural }
import ./energy { Rate, Truck, max_hidden }
import ./network { Junction, Network, Road, ids_rise, is_joined }
import ./profile { Climb, Profile }
import ./survey { Id }
import ./terrain { Distance, Height, Point, goes_forward }

pub const signature = "RCP1"
const checksum_size = 4

pub type Damaged = wrong_signature | wrong_checksum | malformed

Damaged is Shown {
  fn text(self) -> Text {
    match self {
      :wrong_signature => "it isn't a compressed road network"
      :wrong_checksum => "it's damaged or incomplete, as its checksum is wrong"
      :malformed => "its checksum is right, but it doesn't hold a possible network"
    }
  }
}

// A network as the numbers that are stored for it.
data Columns {
  settings: List<Natural> = [],
  junction_ids: List<Natural> = [],
  junction_heights: List<Natural> = [],
  road_ids: List<Natural> = [],
  froms: List<Natural> = [],
  tos: List<Natural> = [],
  lengths: List<Natural> = [],
  bend_counts: List<Natural> = [],
  runs: List<Natural> = [],
  rises: List<Natural> = [],
  hidden: List<Natural> = [],
}

// The file has only the differences between ids and between distances, and can't store one that's
// negative.
spec fn is_storable(network: Network) -> Bool {
  roads = network.roads
  ids_rise(network.junctions)
    and (every i in 1..roads.size { roads[i - 1].id < roads[i].id })
    and every road in roads { goes_forward(road.profile.points) }
}

// The energy promise is proved of a Network, so this checks that the file gives the same one back.
pub fn encode(network: Network) -> List<u8> {
  proved require is_storable(network)
  claim never panics except [encode]
  claim terminates
  claim decode(result) == network

  file = seal(Columns.of(network))
  read_back = decode(file) catch e { panic("the new file can't be read back: {e}") }
  if read_back != network { panic("the new file reads back as a different network") }
  file
}

fn Columns.of(network: Network) -> Columns {
  proved require is_storable(network)
  claim never panics

  var stored = Columns {}
  var last_id = -1, last_height = 0
  for junction in network.junctions {
    stored.junction_ids.push(junction.id - 1 - last_id)
    stored.junction_heights.push(signed((junction.height - last_height) / network.step))
    (last_id, last_height) = (junction.id, junction.height)
  }

  var last_road_id = -1, last_from = 0
  for road in network.roads {
    stored.road_ids.push(road.id - 1 - last_road_id)
    stored.froms.push(signed(road.from - last_from))
    stored.tos.push(signed(road.to - road.from))
    stored.add_profile(road.profile, network.step)
    (last_road_id, last_from) = (road.id, road.from)
  }

  truck = network.truck
  stored.settings = [truck.flat, truck.climb, truck.regen, network.step]
  stored.settings.extend([network.junctions.size, network.roads.size, stored.runs.size])
  stored
}

fn Columns.add_profile(edit self, profile: Profile, step: Margin) {
  proved require goes_forward(profile.points)
  claim never panics

  points = profile.points
  @lengths.push(profile.finish().distance)
  @bend_counts.push(points.size - 2)
  for i in 1..points.size - 1 {
    @runs.push(points[i].distance - points[i - 1].distance)
    @rises.push(signed((points[i].height - points[i - 1].height) / step))
  }

  for hills in profile.hidden { @hidden.push(hills / step) }
}

fn signed(number: Int) -> Natural { Int(leb128.zigzag(number)) }
fn from_signed(code: Natural) -> Int { leb128.from_zigzag(u64(code)) }

fn seal(stored: Columns) -> List<u8> {
  var writer = Writer.append_to(copy signature.bytes)
  columns.write(edit writer, stored.settings)
  columns.write(edit writer, stored.junction_ids)
  columns.write(edit writer, stored.junction_heights)
  columns.write(edit writer, stored.road_ids)
  columns.write(edit writer, stored.froms)
  columns.write(edit writer, stored.tos)
  columns.write(edit writer, stored.lengths)
  columns.write(edit writer, stored.bend_counts)
  columns.write(edit writer, stored.runs)
  columns.write(edit writer, stored.rises)
  columns.write(edit writer, stored.hidden)

  var file = writer.finish()
  file.put_le32(crc.crc32(0, file))
  file
}

// Whether the file has the signature, and ends with the checksum of all the rest.
spec fn is_sealed(file: [u8]) -> Bool {
  end = file.size - 4
  file.starts_with(signature) and end >= 4 and file.le32(end) == crc.crc32(0, file[..end])
}

pub fn decode(file: [u8]) -> Network fails Damaged {
  claim never panics
  claim terminates
  claim if succeeds { is_sealed(file) }
  claim if succeeds {
    every road in result.roads { is_joined(road, result.junctions) }
  }

  // No junction is listed twice, so none has two heights. Nor is a road, and none doubles back.
  claim if succeeds { is_storable(result) }

  unseal(file).network() else fail :malformed
}

fn unseal(file: [u8]) -> Columns fails Damaged {
  if not file.starts_with(signature) { fail :wrong_signature }
  end = file.size - checksum_size
  if end < signature.size or file.le32(end) != crc.crc32(0, file[..end]) { fail :wrong_checksum }

  var reader = low_bits.reader(file[signature.size..end])
  stored = read_columns(edit reader) catch _ { fail :malformed }
  if reader.align() != 0 or reader.remaining() > 0 { fail :malformed }
  stored
}

fn read_columns(edit reader: Reader) -> Columns fails columns.Unreadable {
  settings = columns.read(edit reader, 7)
  (junctions, roads, bends) = (settings[4], settings[5], settings[6])
  Columns {
    settings,
    junction_ids: columns.read(edit reader, junctions),
    junction_heights: columns.read(edit reader, junctions),
    road_ids: columns.read(edit reader, roads),
    froms: columns.read(edit reader, roads),
    tos: columns.read(edit reader, roads),
    lengths: columns.read(edit reader, roads),
    bend_counts: columns.read(edit reader, roads),
    runs: columns.read(edit reader, bends),
    rises: columns.read(edit reader, bends),
    hidden: columns.read(edit reader, roads + bends),
  }
}

// Whether each column has as many numbers as the others of its kind.
spec fn Columns.line_up(self) -> Bool {
  @settings.size == 7
    and @junction_heights.size == @junction_ids.size
    and @froms.size == @road_ids.size
    and @tos.size == @road_ids.size
    and @lengths.size == @road_ids.size
    and @bend_counts.size == @road_ids.size
    and @rises.size == @runs.size
    and @hidden.size == @road_ids.size + @runs.size
}

// This and its helpers return none if a number is one that no network could have given.
fn Columns.network(self) -> Network? {
  proved require @line_up()
  claim if result is some(network) {
    is_storable(network) and every road in network.roads { is_joined(road, network.junctions) }
  }

  (flat, climb, regen) =
    (try Rate.of(@settings[0]), try Rate.of(@settings[1]), try Rate.of(@settings[2]))
  if regen >= climb { return none }
  step = try Margin.of(@settings[3])
  junctions = try @junctions(step)
  roads = try @roads(junctions, step)
  Network { truck: Truck { flat, climb, regen }, step, junctions, roads }
}

fn Columns.junctions(self, step: Margin) -> List<Junction>? {
  proved require @line_up()
  claim if result is some(junctions) { ids_rise(junctions) }

  var junctions = List<Junction>(), id = -1, height: Height = 0
  for i, skipped in @junction_ids {
    id = try next_id(id, skipped)
    height = try next_height(height, @junction_heights[i], step)
    junctions.push(Junction { id, height })
  }

  junctions
}

fn Columns.roads(self, junctions: [Junction], step: Margin) -> List<Road>? {
  proved require @line_up()
  claim if result is some(roads) {
    (every i in 1..roads.size { roads[i - 1].id < roads[i].id }) and every road in roads {
      is_joined(road, junctions) and goes_forward(road.profile.points)
    }
  }

  var roads = List<Road>(), id = -1, from: Size = 0, first_bend: Size = 0
  for i, skipped in @road_ids {
    invariant every road in roads {
      road.id <= id and is_joined(road, junctions) and goes_forward(road.profile.points)
    }

    id = try next_id(id, skipped)
    from = try next_position(from, @froms[i], junctions.size)
    to = try next_position(from, @tos[i], junctions.size)
    if @bend_counts[i] > @runs.size - first_bend { return none }
    end = first_bend + @bend_counts[i]

    start = Point { distance: 0, height: junctions[from].height }
    finish = Point { distance: try Distance.of(@lengths[i]), height: junctions[to].height }
    points = try line(start, @runs[first_bend..end], @rises[first_bend..end], finish, step)
    hidden = try hidden_climbing(@hidden[first_bend + i..end + i + 1], step)
    roads.push(Road { id, from, to, profile: Profile { points, hidden } })
    first_bend = end
  }

  if first_bend < @runs.size { return none }
  roads
}

fn line(
  start: Point,
  runs: [Natural],
  rises: [Natural],
  finish: Point,
  step: Margin,
) -> List<Point>? {
  require rises.size == runs.size
  claim if result is some(points) {
    points.size == runs.size + 2 and points[0] == start and points[runs.size + 1] == finish
  }

  claim if result is some(points) { goes_forward(points) }

  if finish.distance <= start.distance { return none }
  var points = List.filled(runs.size + 2, start)
  for i, run in runs {
    last = points[i]
    if run == 0 or run >= Int(finish.distance) - last.distance { return none }
    height = try next_height(last.height, rises[i], step)
    points[i + 1] = Point { distance: last.distance + u32(run), height }
  }

  points[runs.size + 1] = finish
  points
}

fn hidden_climbing(steps: [Natural], step: Margin) -> List<Climb>? {
  claim if result is some(hidden) { hidden.size == steps.size }

  var room = max_hidden
  var hidden: List<Climb> = List.filled(steps.size, 0)
  for i, count in steps {
    hills = try count.checked_mul(step)
    if hills > room { return none }
    room -= hills
    hidden[i] = hills
  }

  hidden
}

fn next_id(last: Int, skipped: Natural) -> Id? { Id.of(i128(last) + 1 + skipped) }

fn next_height(last: Height, code: Natural, step: Margin) -> Height? {
  Height.of(i128(from_signed(code)) * step + last)
}

fn next_position(last: Size, code: Natural, size: Size) -> Size? {
  position = try last.checked_add(from_signed(code))
  if 0 <= position < size { position } else { none }
}
