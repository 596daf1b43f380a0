// What unpack prints: all that the network holds, and the energy that it gives for each road.
import ../network { Network }
import ./numbers { metres, thousandths, watt_hours_rounded_up }
import ./pieces { in_pieces }

pub fn write_listing<E>(network: Network, print: fn([u8]) fails E) fails E {
  truck = network.truck
  print("truck flat {thousandths(truck.flat)} climb {thousandths(truck.climb)}")
  print(" regen {thousandths(truck.regen)}\nstep {metres(network.step)}\n")
  for junction in network.junctions { print("junction {junction.id} {metres(junction.height)}\n") }

  pieces =
    in_pieces(network.roads.size, (i, edit text) => add_road(edit text, network.roads[i], network))
  for piece in pieces { print(piece) }
}

fn add_road(edit text: Text, road: network.Road, network: Network) {
  drive = road.profile.terrain()
  text.add("road {road.id} {network.junctions[road.from].id} {network.junctions[road.to].id}")
  text.add(" forward {watt_hours_rounded_up(network.truck.energy(drive))}")
  text.add(" backward {watt_hours_rounded_up(network.truck.energy(drive.reversed()))}")
  for i, point in road.profile.points {
    text.add(" {metres(point.distance)}:{metres(point.height)}")
    if road.profile.hidden.get(i) is some(hills) and hills > 0 { text.add(" ~{metres(hills)}") }
  }

  text.push('\n')
}
