// Proves that a drive around any closed loop of a network descends exactly as much as it climbs.
import ./network { Leg, Network, is_joined }
import ./terrain { net_climb_is_the_rise, total_climb, total_descent }

spec fn departure(leg: Leg, network: Network) -> Int {
  require leg.road < network.roads.size

  road = network.roads[leg.road]
  if leg.is_backward { road.to } else { road.from }
}

spec fn arrival(leg: Leg, network: Network) -> Int {
  require leg.road < network.roads.size

  road = network.roads[leg.road]
  if leg.is_backward { road.from } else { road.to }
}

// Hidden hills come down as far as they go up, so they don't count.
spec fn height_gained(leg: Leg, network: Network) -> Int {
  require leg.road < network.roads.size

  points = network.roads[leg.road].profile.points
  forward = total_climb(points) - total_descent(points)
  if leg.is_backward { -forward } else { forward }
}

spec fn is_route(legs: [Leg], network: Network) -> Bool {
  legs.size > 0
    and (every leg in legs {
      leg.road < network.roads.size and is_joined(network.roads[leg.road], network.junctions)
    })
    and every i in 1..legs.size { departure(legs[i], network) == arrival(legs[i - 1], network) }
}

pub proof fn a_loop_returns_to_its_height(legs: [Leg], network: Network) {
  require is_route(legs, network)
  require arrival(legs[legs.size - 1], network) == departure(legs[0], network)
  claim legs.sum(leg => height_gained(leg, network)) == 0

  gain_depends_only_on_the_ends(legs, network)
}

proof fn gain_depends_only_on_the_ends(legs: [Leg], network: Network) {
  require is_route(legs, network)
  claim legs.sum(leg => height_gained(leg, network))
    == network.junctions[arrival(legs[legs.size - 1], network)].height
      - network.junctions[departure(legs[0], network)].height

  net_climb_is_the_rise(network.roads[legs[legs.size - 1].road].profile.points)
  if legs.size > 1 {
    gain_depends_only_on_the_ends(legs[..legs.size - 1], network)
  }
}
