// Proves that a drive around any closed loop of a network descends exactly as much as it climbs.
import ./network { Junction, Road, is_joined }
import ./terrain { net_climb_is_the_rise, total_climb, total_descent }

pub data Leg { road: Road, is_backward: Bool }

spec fn departure(leg: Leg) -> Int {
  if leg.is_backward { leg.road.to } else { leg.road.from }
}

spec fn arrival(leg: Leg) -> Int {
  if leg.is_backward { leg.road.from } else { leg.road.to }
}

// Hidden hills come down as far as they go up, so they don't count.
spec fn height_gained(leg: Leg) -> Int {
  forward = total_climb(leg.road.profile.points) - total_descent(leg.road.profile.points)
  if leg.is_backward { -forward } else { forward }
}

spec fn is_route(legs: [Leg], junctions: [Junction]) -> Bool {
  legs.size > 0
    and (every leg in legs { is_joined(leg.road, junctions) })
    and every i in 1..legs.size { departure(legs[i]) == arrival(legs[i - 1]) }
}

pub proof fn a_loop_returns_to_its_height(legs: [Leg], junctions: [Junction]) {
  require is_route(legs, junctions), arrival(legs[legs.size - 1]) == departure(legs[0])
  claim legs.sum(leg => height_gained(leg)) == 0

  gain_depends_only_on_the_ends(legs, junctions)
}

proof fn gain_depends_only_on_the_ends(legs: [Leg], junctions: [Junction]) {
  require is_route(legs, junctions)
  claim legs.sum(leg => height_gained(leg))
    == junctions[arrival(legs[legs.size - 1])].height - junctions[departure(legs[0])].height

  net_climb_is_the_rise(legs[legs.size - 1].road.profile.points)
  if legs.size > 1 {
    gain_depends_only_on_the_ends(legs[..legs.size - 1], junctions)
  }
}
