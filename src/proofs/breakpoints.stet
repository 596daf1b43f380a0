// Why a line whose slope is in the cone is within tolerance of the samples that narrowed it.
part of breakpoints

// Whether the cone is inside the cone around each of these samples.
spec fn keeps_near(cone: Cone, origin: Point, samples: [Point], tolerance: Int) -> Bool {
  cone.low.run > 0 and cone.high.run > 0 and every sample in samples {
    run = sample.distance - origin.distance
    rise = sample.height - origin.height
    run > 0
      and (rise - tolerance) * cone.low.run <= cone.low.rise * run
      and cone.high.rise * run <= (rise + tolerance) * cone.high.run
  }
}

proof fn narrowing_keeps_near(
  wider: Cone,
  cone: Cone,
  origin: Point,
  samples: [Point],
  tolerance: Int,
) {
  require keeps_near(wider, origin, samples, tolerance), cone.low.run > 0, cone.high.run > 0
  require not cone.low.is_below(wider.low), not wider.high.is_below(cone.high)
  claim keeps_near(cone, origin, samples, tolerance)
}

proof fn a_line_in_the_cone_is_near(
  cone: Cone,
  origin: Point,
  bend: Point,
  samples: [Point],
  tolerance: Int,
) {
  require keeps_near(cone, origin, samples, tolerance)
  require origin.distance < bend.distance, cone.has(slope(origin, bend))
  claim every sample in samples { passes_near(origin, bend, sample, tolerance) }
}
