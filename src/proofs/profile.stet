// Why a line that is made of the chosen spans is within tolerance all along the road.
part of profile

proof fn fitting_spans_stay_near(
  samples: [Point],
  chosen: [Int],
  points: [Point],
  ends: Ends,
  precision: Precision,
) {
  require is_surveyed(samples), points.size == chosen.size, chosen.size >= 2
  require every i in 1..chosen.size { fits(samples, chosen[i - 1], chosen[i], ends, precision) }
  require every i, at in chosen {
    0 <= at < samples.size and points[i] == precision.bend_at(samples, at, ends)
  }

  claim stays_near(points, samples, precision.tolerance)

  prove every span in 1..points.size {
    (from, to) = (points[span - 1], points[span])
    from.distance < to.distance and every i in 1..samples.size - 1 {
      if from.distance <= samples[i].distance <= to.distance {
        passes_near(from, to, samples[i], precision.tolerance)
      }
    }
  } by {
    a_span_stays_near(
      samples,
      chosen[span - 1],
      chosen[span],
      points[span - 1],
      points[span],
      ends,
      precision,
    )
  }
}

proof fn a_span_stays_near(
  samples: [Point],
  start: Int,
  end: Int,
  from: Point,
  to: Point,
  ends: Ends,
  precision: Precision,
) {
  require is_surveyed(samples), fits(samples, start, end, ends, precision)
  require from == precision.bend_at(samples, start, ends),
    to == precision.bend_at(samples, end, ends)
  claim from.distance < to.distance
  claim every i in 1..samples.size - 1 {
    if from.distance <= samples[i].distance <= to.distance {
      passes_near(from, to, samples[i], precision.tolerance)
    }
  } by {
    later_is_farther(samples, start, end)
    if i == start or i == end { a_bend_is_near(from, to, samples[i], precision.tolerance) }
  }
}

proof fn a_bend_is_near(from: Point, to: Point, sample: Point, tolerance: Int) {
  require from.distance < to.distance
  require (sample.distance == from.distance and (sample.height - from.height).abs() <= tolerance)
    or (sample.distance == to.distance and (sample.height - to.height).abs() <= tolerance)
  claim passes_near(from, to, sample, tolerance)
}

spec fn picks_in_order(chosen: [Int], samples: [Point]) -> Bool {
  every i in 1..chosen.size { 0 <= chosen[i - 1] < chosen[i] < samples.size }
}

spec fn hills_under(samples: [Point], start: Int, end: Int) -> Int {
  claim result >= 0

  if not (0 <= start <= end < samples.size) { return 0 }
  min(total_climb(samples[start..end + 1]), total_descent(samples[start..end + 1]))
}

spec fn hills_of_spans(samples: [Point], chosen: [Int]) -> [Int] {
  range_list(0, chosen.size - 1).map(span => hills_under(samples, chosen[span], chosen[span + 1]))
}

proof fn spans_hold_the_chosen_samples(samples: [Point], chosen: [Int], points: [Point]) {
  require goes_forward(samples),
    picks_in_order(chosen, samples),
    points.size == chosen.size,
    chosen.size >= 2
  require every i, at in chosen {
    0 <= at < samples.size and points[i].distance == samples[at].distance
  }

  claim hills_of_spans(samples, chosen) == range_list(0, points.size - 1)
    .map(span => hills_between(samples, points[span].distance, points[span + 1].distance))

  prove every span in 0..points.size - 1 {
    hills_between(samples, points[span].distance, points[span + 1].distance)
      == hills_under(samples, chosen[span], chosen[span + 1])
  } by {
    a_range_of_distances_is_a_slice(samples, chosen[span], chosen[span + 1], samples.size)
  }
}

proof fn a_range_of_distances_is_a_slice(samples: [Point], start: Int, end: Int, count: Int) {
  require goes_forward(samples), 0 <= start <= end < samples.size, 0 <= count <= samples.size
  claim samples[..count].filter(
    sample => samples[start].distance <= sample.distance <= samples[end].distance
  ) == samples[min(start, count)..min(end + 1, count)]

  if count > 0 {
    last = count - 1
    a_range_of_distances_is_a_slice(samples, start, end, last)

    // The last sample lies on the same side of each end by distance as it does by position.
    later_is_farther(samples, min(last, start), max(last, start))
    later_is_farther(samples, min(last, end), max(last, end))
  }
}
