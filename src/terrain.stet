// Points along a road, and how much a line through them climbs and descends.
//
// Every distance and height in the program is a whole number of millimetres, so nothing is rounded
// by accident.

// These limits are far beyond any real road. They let a point fit in 8 bytes, and a distance times
// a difference of heights in an Int.
pub const max_distance = 4_000_000_000
pub const max_sample_height = 100_000_000

pub type Distance = u32 where it <= max_distance

// The range leaves room for a sample at the limit to be rounded outward.
pub type Height = i32 where -2 * max_sample_height <= it <= 2 * max_sample_height

// The distance is measured from the start of the road.
pub data Point { distance: Distance, height: Height }

// Whether each point is farther along than the one before.
pub spec fn goes_forward(points: [Point]) -> Bool {
  every i in 1..points.size { points[i - 1].distance < points[i].distance }
}

pub proof fn later_is_farther(points: [Point], earlier: Int, later: Int) {
  require goes_forward(points), 0 <= earlier <= later < points.size
  claim points[later].distance - points[earlier].distance >= later - earlier

  if earlier < later { later_is_farther(points, earlier, later - 1) }
}

pub spec fn is_sample_height(height: Int) -> Bool {
  -max_sample_height <= height <= max_sample_height
}

// Whether these could be the samples of a road, within the limits.
pub spec fn is_surveyed(samples: [Point]) -> Bool {
  samples.size >= 2
    and samples[0].distance == 0
    and goes_forward(samples)
    and every sample in samples { is_sample_height(sample.height) }
}

// A road has at most one sample for each millimetre, which limits how far it can climb.
pub const max_surveyed_climb = 2 * max_sample_height * max_distance

pub proof fn a_survey_is_bounded(samples: [Point]) {
  require is_surveyed(samples)
  claim samples.size <= max_distance + 1
  claim total_climb(samples) <= max_surveyed_climb and total_descent(samples) <= max_surveyed_climb

  // Each sample is at least a millimetre past the one before.
  later_is_farther(samples, 0, samples.size - 1)
  each_rise_is_bounded(samples)
}

proof fn each_rise_is_bounded(samples: [Point]) {
  require samples.size > 0
  require every sample in samples { is_sample_height(sample.height) }
  claim total_climb(samples) <= 2 * max_sample_height * (samples.size - 1)
  claim total_descent(samples) <= 2 * max_sample_height * (samples.size - 1)

  if samples.size > 1 { each_rise_is_bounded(samples[..samples.size - 1]) }
}

// Whether the straight line from `from` to `to` passes within `tolerance` above or below the
// sample. Both sides are multiplied by the line's length, which keeps them whole.
pub spec fn passes_near(from: Point, to: Point, sample: Point, tolerance: Int) -> Bool {
  length = to.distance - from.distance
  line = from.height * length + (to.height - from.height) * (sample.distance - from.distance)
  (sample.height - tolerance) * length <= line <= (sample.height + tolerance) * length
}

// All that the energy model needs to know about a drive.
pub data Terrain { length: Distance, climb: Int, descent: Int } where climb >= 0, descent >= 0

pub spec fn length_of(points: [Point]) -> Int {
  if points.is_empty() { 0 } else { points[points.size - 1].distance - points[0].distance }
}

pub spec fn total_climb(points: [Point]) -> Int {
  claim 0 <= result <= 4 * max_sample_height * max(points.size - 1, 0)

  if points.size < 2 { return 0 }
  last = points.size - 1
  total_climb(points[..last]) + max(points[last].height - points[last - 1].height, 0)
}

pub spec fn total_descent(points: [Point]) -> Int {
  claim 0 <= result <= 4 * max_sample_height * max(points.size - 1, 0)

  if points.size < 2 { return 0 }
  last = points.size - 1
  total_descent(points[..last]) + max(points[last - 1].height - points[last].height, 0)
}

// How far the road goes up and also comes down between two distances, beyond a steady slope.
pub spec fn hills_between(samples: [Point], from: Int, to: Int) -> Int {
  under = samples.filter(sample => from <= sample.distance <= to)
  min(total_climb(under), total_descent(under))
}

pub proof fn net_climb_is_the_rise(points: [Point]) {
  require points.size > 0
  claim total_climb(points) - total_descent(points)
    == points[points.size - 1].height - points[0].height

  if points.size > 1 { net_climb_is_the_rise(points[..points.size - 1]) }
}

// Measures the drive from the first point to the last, in straight lines between neighbors.
pub fn Terrain.along(points: [Point]) -> Terrain {
  require points.size > 0, points[0].distance <= points[points.size - 1].distance
  require points.size <= max_distance + 1
  claim never panics
  claim result.length == points[points.size - 1].distance - points[0].distance
  claim result.climb == total_climb(points) and result.descent == total_descent(points)
  claim result.climb - result.descent == points[points.size - 1].height - points[0].height

  var climb = 0
  for i in 1..points.size { climb += max(points[i].height - points[i - 1].height, 0) }

  first = points[0]
  last = points[points.size - 1]
  Terrain {
    length: last.distance - first.distance,
    climb,
    descent: climb - (last.height - first.height),
  }
}

// The same drive in the other direction.
pub fn Terrain.reversed(self) -> Terrain {
  Terrain { length: @length, climb: @descent, descent: @climb }
}

// The same drive with hills added, which go up by this much in all and come down again.
pub fn Terrain.with_hills(self, hills: Int) -> Terrain {
  require hills >= 0

  Terrain { length: @length, climb: @climb + hills, descent: @descent + hills }
}

test "climbs and descents are added up separately" {
  points = [(0, 50), (10, 80), (25, 70), (30, 70), (42, 75)].map(((distance, height)) => {
    Point { distance: u32(distance), height: i32(height) }
  })

  expect Terrain.along(points) == Terrain { length: 42, climb: 35, descent: 10 }
  expect Terrain.along(points).reversed() == Terrain { length: 42, climb: 10, descent: 35 }
  expect Terrain.along(points[1..3]) == Terrain { length: 15, climb: 0, descent: 10 }
}
