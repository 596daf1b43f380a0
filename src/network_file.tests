import codec
import ./breakpoints { Precision }
import ./made_up { AnyDistance, AnyHeight, SmallMargin, Strides, network_from, samples_from }
import ./report/unpack_report

fn example() -> Network {
  network_from("3 10 12 0:5 40:5.3 60:5 100:5 150:9 200.5:7\n4 12 10 0:7 80:5\n")
}

test "the columns, worked by hand" {
  expect Columns.of(example()) == Columns {
    settings: [1_000_000, 125_000, 75_000, 100, 2, 2, 2],
    junction_ids: [10, 1],
    junction_heights: [100, 40],
    road_ids: [3, 0],
    froms: [0, 2],
    tos: [2, 1],
    lengths: [200_500, 80_000],
    bend_counts: [2, 0],
    runs: [100_000, 50_000],
    rises: [0, 80],
    hidden: [3, 0, 0, 0],
  }
}

// Trucks keep their files for a long time, so the format mustn't change by accident.
test "the bytes stay as they were first released" {
  expect codec.hex(encode(example()))
    == "5243503185004090d00190840e807c12e5300c41d4023856800cd8a046009c373228a00300804f430d003e05c803c599e80d"
}

data Link { from: Id, to: Id, strides: Strides }

test "decoding undoes encoding" (links: Map<Id, Link>, step: SmallMargin, flat: Rate, regen: u16) {
  var surveyed =
    links.map((id, link) => survey.Road(id, link.from, link.to, samples_from(link.strides)))
  surveyed.sort_by_int(road => road.id)
  truck = Truck { flat, climb: 70_000, regen }
  compressed = network.compress(surveyed, Precision { step, tolerance: 10 }, truck)
  expect decode(encode(compressed)) == compressed
}

test "a file with any bit flipped, or cut short anywhere, is refused" {
  file = encode(example())
  for at in 0..file.size {
    expected: Damaged = if at < 4 { :wrong_signature } else { :wrong_checksum }
    expect refusal(file[..at]) == expected
    for bit in 0..8 {
      var flipped = copy file
      flipped[at] ^= u8(1) << bit
      expect refusal(flipped) == expected
    }
  }
}

test "a file with anything added to it is refused" {
  file = encode(example())
  expect refusal(concat([file, each([u8(0)][..], "\n".bytes, file[..])])) is not none
}

fn refusal(file: [u8]) -> Damaged? {
  _ = decode(file) catch e { return e }
  none
}

fn is_malformed_after(change: fn(edit Columns)) -> Bool {
  var stored = Columns.of(example())
  change(edit stored)
  refusal(seal(stored)) == :malformed
}

test "an impossible network is refused, even with the right checksum" {
  expect not is_malformed_after((edit stored) => { stored.hidden[0] = 4 })
  expect is_malformed_after((edit stored) => { stored.settings[2] = stored.settings[1] })
  expect is_malformed_after((edit stored) => { stored.settings[3] = 0 })
  expect is_malformed_after((edit stored) => { stored.settings[5] = Int.max_value() })
  expect is_malformed_after((edit stored) => { stored.junction_ids[1] = Int.max_value() })
  expect is_malformed_after((edit stored) => { stored.junction_heights[0] = 4_000_002 })
  expect is_malformed_after((edit stored) => { stored.froms[0] = signed(-1) })
  expect is_malformed_after((edit stored) => { stored.tos[0] = signed(2) })
  expect is_malformed_after((edit stored) => { stored.lengths[0] = 150_000 })
  expect is_malformed_after((edit stored) => { stored.lengths[1] = 0 })
  expect is_malformed_after((edit stored) => { stored.bend_counts[0] = each(1, 3) })
  expect is_malformed_after((edit stored) => { stored.runs[1] = 0 })
  expect is_malformed_after((edit stored) => { stored.hidden[0] = max_hidden / 100 + 1 })
  expect is_malformed_after((edit stored) => { stored.hidden.push(1 << 20) })
}

test "a forged file is refused, or gives a network that can be driven" (position: u16, byte: u8) {
  var file = encode(example())
  file.truncate(file.size - checksum_size)
  file[Int(position) % file.size] = byte
  file.put_le32(crc.crc32(0, file))

  forged = decode(file) catch _ { return }
  for road in forged.roads { expect road.profile.terrain().length > 0 }
}

fn listing(network: Network) -> List<u8> {
  var text = List<u8>()
  unpack_report.write_listing(network, piece => text.extend(piece))
  text
}

type Column = Int where 0 <= it <= 10

test "any forged numbers are refused, or can be listed" (forgeries: List<(Column, u8, Natural)>) {
  stored = Columns.of(example())
  var forged = [
    stored.settings,
    stored.junction_ids,
    stored.junction_heights,
    stored.road_ids,
    stored.froms,
    stored.tos,
    stored.lengths,
    stored.bend_counts,
    stored.runs,
    stored.rises,
    stored.hidden,
  ]

  for (column, position, number) in forgeries.first_items(3) {
    edit numbers = forged[column]
    numbers[Int(position) % numbers.size] = number
  }

  var writer = Writer.append_to(copy signature.bytes)
  for numbers in forged { columns.write(edit writer, numbers) }
  var file = writer.finish()
  file.put_le32(crc.crc32(0, file))

  decoded = decode(file) catch e {
    expect e == :malformed and not forgeries.is_empty()
    return
  }

  expect listing(decoded).lines().size == 2 + decoded.junctions.size + decoded.roads.size
}

test "the most energy that a file can give a road is listed exactly" {
  var stored = Columns.of(example())
  stored.settings[..4].copy_from([energy.max_rate, energy.max_rate, 0, 1])
  stored.hidden[3] = max_hidden

  // Both ways take 8,000 Wh for the length, and 100 Wh for each of the 2^60 mm. Backward climbs 20
  // mm.
  expect listing(decode(seal(stored)))
      .lines()
      .last()
      ?.starts_with(
        "road 4 12 10 forward 115292150460684705600.000 backward 115292150460684707600.000 "
      )
    == true
}

// Any road that the parser would accept, with heights that often lie at the limits.
data WideLink { from: Place, to: Place, start: AnyHeight, later: Later }
type Place = Int where 0 <= it <= 2
type Later = List<(AnyDistance, AnyHeight)> where 1 <= it.size <= 12

test "any survey within the limits can be stored" (
  links: Map<Id, WideLink>,
  junction_ids: [Id; 3],
  step: Margin,
  tolerance: Margin,
  rates: [Rate; 3],
) {
  var surveyed = links.map((id, link) => {
    var later = link.later.sorted()
    later.dedup_by(sample => sample.0)
    var samples: List<Point> = [Point { distance: 0, height: i32(link.start) }]
    for (distance, height) in later {
      samples.push(Point { distance: u32(distance), height: i32(height) })
    }

    survey.Road(id, junction_ids[link.from], junction_ids[link.to], samples)
  })

  surveyed.sort_by_int(road => road.id)
  climb = max(rates[1], 1)
  truck = Truck { flat: rates[0], climb, regen: min(rates[2], climb - 1) }
  precision = Precision { step: min(step, 2 * tolerance), tolerance }
  compressed = network.compress(surveyed, precision, truck)
  expect decode(encode(compressed)) == compressed
}
