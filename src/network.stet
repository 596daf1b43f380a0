// A compressed network: one rounded height for each junction, and a profile for each road.
import parallel
import ./breakpoints { Ends, Margin, Precision }
import ./energy { Truck }
import ./profile {
  Profile, hides_just_enough, keeps_the_climbing, records_hills_in_place, stays_near,
}
import ./survey { Id }
import ./terrain { Height, is_sample_height, max_sample_height }

pub data Junction { id: Id, height: Height }

// `from` and `to` are positions in the network's list of junctions.
pub data Road { id: Id, from: Size, to: Size, profile: Profile }

// Both lists are in order of their ids. The truck is the one that the hidden climbing was sized
// for.
pub data Network { truck: Truck, step: Margin, junctions: List<Junction>, roads: List<Road> }

// A road that's driven one way. `road` is a position in the network's list of roads.
pub data Leg { road: Size, is_backward: Bool }

// Whether the road starts and finishes at its junctions' heights.
pub spec fn is_joined(road: Road, junctions: [Junction]) -> Bool {
  road.from < junctions.size
    and road.to < junctions.size
    and road.profile.start().height == junctions[road.from].height
    and road.profile.finish().height == junctions[road.to].height
}

// Whether `road` is a safe stand-in for `surveyed`. These are the spec's promises about each road.
pub spec fn stands_for(
  road: Road,
  surveyed: survey.Road,
  junctions: [Junction],
  precision: Precision,
  truck: Truck,
) -> Bool {
  profile = road.profile
  samples = surveyed.samples
  road.id == surveyed.id
    and is_joined(road, junctions)
    and junctions[road.from].id == surveyed.from
    and junctions[road.to].id == surveyed.to
    and profile.start().distance == samples[0].distance
    and profile.finish().distance == samples[samples.size - 1].distance
    and hides_just_enough(profile, samples, precision.step, truck)
    and keeps_the_climbing(profile, samples)
    and stays_near(profile.points, samples, precision.tolerance)
    and records_hills_in_place(profile, samples, precision.step)
}

// Whether the junction is between the lowest and the highest of the samples that its roads have
// there, to within rounding.
spec fn is_among_its_samples(junction: Junction, surveyed: [survey.Road], step: Int) -> Bool {
  has_end_between(surveyed, junction.id, -max_sample_height, junction.height + step / 2)
    and has_end_between(surveyed, junction.id, junction.height - step / 2, max_sample_height)
}

// Whether some road ends at the junction with a sample from `low` to `high`.
spec fn has_end_between(surveyed: [survey.Road], junction: Id, low: Int, high: Int) -> Bool {
  any road in surveyed {
    (road.from == junction and low <= road.samples[0].height <= high)
      or (road.to == junction and low <= road.samples[road.samples.size - 1].height <= high)
  }
}

pub fn compress(surveyed: [survey.Road], precision: Precision, truck: Truck) -> Network {
  claim never panics
  claim terminates

  claim result.truck == truck
    and result.step == precision.step
    and result.roads.size == surveyed.size
  claim every i in 0..surveyed.size {
    stands_for(result.roads[i], surveyed[i], result.junctions, precision, truck)
  }

  // No junction is listed twice, so none has two heights.
  claim ids_rise(result.junctions)

  // The tolerance doesn't cover a road's ends, so this is what keeps them near the ground.
  claim every junction in result.junctions {
    is_among_its_samples(junction, surveyed, precision.step)
  }

  junctions = shared_junctions(surveyed, precision)
  roads = parallel.map(surveyed, road => compress_road(road, junctions, precision, truck))
  Network { truck, step: precision.step, junctions, roads }
}

fn compress_road(
  surveyed: survey.Road,
  junctions: [Junction],
  precision: Precision,
  truck: Truck,
) -> Road {
  proved require ids_rise(junctions),
    is_listed(surveyed.from, junctions),
    is_listed(surveyed.to, junctions)
  claim never panics
  claim stands_for(result, surveyed, junctions, precision, truck)

  from = position(junctions, surveyed.from)
  to = position(junctions, surveyed.to)
  ends = Ends { start: junctions[from].height, finish: junctions[to].height }
  Road {
    id: surveyed.id,
    from,
    to,
    profile: profile.compress(surveyed.samples, ends, precision, truck),
  }
}

pub spec fn ids_rise(junctions: [Junction]) -> Bool {
  every i in 0..junctions.size {
    every j in 0..i { junctions[j].id < junctions[i].id }
  }
}

spec fn is_listed(id: Id, junctions: [Junction]) -> Bool {
  any junction in junctions { junction.id == id }
}

// Gives each junction the median of the heights that its roads give it, rounded. One road with a
// bad end sample then doesn't tilt all the others.
fn shared_junctions(surveyed: [survey.Road], precision: Precision) -> List<Junction> {
  claim never panics
  claim ids_rise(result)
  claim every junction in result { is_among_its_samples(junction, surveyed, precision.step) }
  claim every road in surveyed { is_listed(road.from, result) and is_listed(road.to, result) }

  ends = road_ends(surveyed)
  var junctions = List<Junction>(), heights = List<Height>()
  for i, end in ends {
    invariant every done in ends[..i] {
      is_listed(done.id, junctions) or (i < ends.size and done.id == ends[i].id)
    }

    // The ends are sorted, so each new junction comes after all those that are finished.
    invariant ids_rise(junctions)
    invariant every junction in junctions { i == ends.size or junction.id < ends[i].id }

    // Only a junction's own samples go into its median.
    invariant every junction in junctions {
      is_among_its_samples(junction, surveyed, precision.step)
    }

    invariant every height in heights {
      i < ends.size and has_end_between(surveyed, ends[i].id, height, height)
    }

    heights.push(end.height)
    if i + 1 < ends.size and ends[i + 1].id == end.id { continue }
    junctions.push(Junction { id: end.id, height: precision.round(median(edit heights)) })
    heights.clear()
  }

  junctions
}

// Returns both ends of each road, with their samples' heights, in order of their junctions' ids.
fn road_ends(surveyed: [survey.Road]) -> List<Junction> {
  claim never panics
  claim every i in 0..result.size {
    every j in 0..i { result[j].id <= result[i].id }
  }

  claim every end in result { is_sample_height(end.height) }
  claim every end in result { has_end_between(surveyed, end.id, end.height, end.height) }
  claim every road in surveyed { is_listed(road.from, result) and is_listed(road.to, result) }

  var ends = List<Junction>()
  for road in surveyed {
    ends.push(Junction { id: road.from, height: road.samples[0].height })
    ends.push(Junction { id: road.to, height: road.samples[road.samples.size - 1].height })
  }

  ends.sort_by_int(end => end.id)
  ends
}

fn median(edit heights: [Height]) -> Height {
  require heights.size > 0
  proved require every height in heights { is_sample_height(height) }
  claim is_sample_height(result)
  claim (any height in old heights { height <= result })
    and any height in old heights { height >= result }

  heights.sort()
  (heights[(heights.size - 1) / 2] + heights[heights.size / 2]) >> 1
}

fn position(junctions: [Junction], id: Id) -> Size {
  proved require ids_rise(junctions), is_listed(id, junctions)
  claim never panics
  claim result < junctions.size and junctions[result].id == id

  junctions.partition_point(junction => junction.id < id)
}
