// Why a line that is made of the chosen spans is within tolerance all along the road.
part of profile

proof fn fitting_spans_stay_near(
  samples: [Point],
  chosen: [Int],
  points: [Point],
  ends: Ends,
  precision: Precision,
) {
  require is_surveyed(samples), points.size == chosen.size, chosen.size >= 2
  require every i in 1..chosen.size { fits(samples, chosen[i - 1], chosen[i], ends, precision) }
  require every i, at in chosen {
    0 <= at < samples.size and points[i] == precision.bend_at(samples, at, ends)
  }

  claim stays_near(points, samples, precision.tolerance)

  prove every span in 1..points.size {
    (from, to) = (points[span - 1], points[span])
    from.distance < to.distance and every i in 1..samples.size - 1 {
      if from.distance <= samples[i].distance <= to.distance {
        passes_near(from, to, samples[i], precision.tolerance)
      }
    }
  } by {
    a_span_stays_near(
      samples,
      chosen[span - 1],
      chosen[span],
      points[span - 1],
      points[span],
      ends,
      precision,
    )
  }
}

proof fn a_span_stays_near(
  samples: [Point],
  start: Int,
  end: Int,
  from: Point,
  to: Point,
  ends: Ends,
  precision: Precision,
) {
  require is_surveyed(samples), fits(samples, start, end, ends, precision)
  require from == precision.bend_at(samples, start, ends),
    to == precision.bend_at(samples, end, ends)
  claim from.distance < to.distance
  claim every i in 1..samples.size - 1 {
    if from.distance <= samples[i].distance <= to.distance {
      passes_near(from, to, samples[i], precision.tolerance)
    }
  } by {
    later_is_farther(samples, start, end)
    if i < start { later_is_farther(samples, i, start) }
    if i > end { later_is_farther(samples, end, i) }
    if i == start or i == end { a_bend_is_near(from, to, samples[i], precision.tolerance) }
  }

  later_is_farther(samples, start, end)
}

proof fn a_bend_is_near(from: Point, to: Point, sample: Point, tolerance: Int) {
  require from.distance < to.distance
  require (sample.distance == from.distance and (sample.height - from.height).abs() <= tolerance)
    or (sample.distance == to.distance and (sample.height - to.height).abs() <= tolerance)
  claim passes_near(from, to, sample, tolerance)

  height = if sample.distance == from.distance { from.height } else { to.height }
  mul_monotonic(sample.height - tolerance, height, to.distance - from.distance)
  mul_monotonic(height, sample.height + tolerance, to.distance - from.distance)
}
