import ./made_up {
  SmallHeight, SmallMargin, Stretches, Strides, every_ten_metres, samples_along, samples_from,
  usual,
}
import ./terrain { max_distance }

fn chosen_from(heights: [Int], precision: Precision = usual) -> List<Int> {
  ends = Ends { start: i32(heights[0]), finish: i32(heights[heights.size - 1]) }
  choose(every_ten_metres(heights), ends, precision)
}

test "heights round to the nearest step, and ties go up" {
  expect [49, 50, -50, -51].map(height => Int(usual.round(i32(height)))) == [0, 100, 0, -100]
}

test "a hill is kept only if it's higher than the tolerance" {
  expect chosen_from([0, 1000, 0]) == [0, 2]
  expect chosen_from([0, 1001, 0]) == [0, 1, 2]
  expect chosen_from([0, -1000, 0]) == [0, 2]
  expect chosen_from([0, -1001, 0]) == [0, 1, 2]
  expect chosen_from([0, 3000, 6000, 9000, 6000, 3000, 0]) == [0, 3, 6]
}

test "a span goes on past a sample that it can't end at" {
  expect chosen_from([0, 900, -900, 900, -900, 0]) == [0, 5]
}

test "a long steady slope is one span" {
  expect chosen_from(List.filled_by(1000, i => 37 * i)) == [0, 999]
}

test "the search for a longer span gives up in the end" {
  // A level line passes near all of these, but only the last is on it.
  zigzag = List.filled_by(200, i => if i % 2 == 0 { 1000 } else { -1000 })
  expect chosen_from([0] + zigzag[..64] + [0]) == [0, 65]
  expect chosen_from([0] + zigzag + [0])[1] == 1
}

test "a longer span is searched for longer" {
  // A span can end at the first swing, and then nowhere until the road is back on the level.
  span = each(2, 3, 100)
  level = List.filled(span, 0)
  zigzag = List.filled_by(1 + 64 + span, i => if i % 2 == 0 { 1000 } else { -1000 })
  expect chosen_from(level + zigzag[..64 + span] + [0])[1] == span + 64 + span
  expect chosen_from(level + zigzag + [0])[1] == span
}

test "the longest and steepest road, at the finest and the coarsest precision" {
  samples = [
    Point { distance: 0, height: -max_sample_height },
    Point { distance: 1, height: max_sample_height },
    Point { distance: max_distance - 1, height: -max_sample_height },
    Point { distance: max_distance, height: max_sample_height },
  ]

  step = each(1, 66_666_666, max_sample_height)
  precision = Precision { step, tolerance: each(step, max_sample_height) }
  ends = Ends {
    start: precision.round(samples[0].height),
    finish: precision.round(samples[3].height),
  }

  expect choose(samples, ends, precision) == plain_choice(samples, ends, precision)
}

// Tries each end for a span, and checks every sample under it. It looks past the best end so far by
// 64 samples plus that span's own number.
fn plain_choice(samples: [Point], ends: Ends, precision: Precision) -> List<Int> {
  var heights = samples.map(sample => Int(precision.round(sample.height)))
  heights[0] = ends.start
  heights[samples.size - 1] = ends.finish

  var chosen: List<Int> = [0], start = 0
  while start < samples.size - 1 {
    var best = start + 1
    for end in start + 1..samples.size {
      if end > best + 64 + (best - start) { break }
      run = Int(samples[end].distance - samples[start].distance)
      fits = samples[start + 1..end].all(sample => {
        along = Int(sample.distance - samples[start].distance)
        line = heights[start] * (run - along) + heights[end] * along
        (line - sample.height * run).abs() <= precision.tolerance * run
      })

      if fits { best = end }
    }

    chosen.push(best)
    start = best
  }

  chosen
}

test "the choice matches a plain search" (
  strides: Strides,
  start: SmallHeight,
  finish: SmallHeight,
  step: SmallMargin,
  tolerance: SmallMargin,
) {
  samples = samples_from(strides)
  ends = Ends { start: i32(start), finish: i32(finish) }
  precision = Precision { step: min(step, 2 * tolerance), tolerance }
  expect choose(samples, ends, precision) == plain_choice(samples, ends, precision)
}

// At a swing of exactly the tolerance, a line can pass a whole stretch but not end inside it.
test "the choice matches a plain search on a long road" (
  stretches: Stretches,
  step: SmallMargin,
  tolerance: SmallMargin,
) {
  at_the_tolerance = stretches.map(stretch => made_up.Stretch { ..stretch, swing: 10 })
  (samples, precision) = each(
    (samples_along(stretches), Precision { step: min(step, 2 * tolerance), tolerance }),
    (samples_along(at_the_tolerance), Precision { step: 1, tolerance: 10 }),
  )

  ends = Ends { start: 0, finish: precision.round(samples[samples.size - 1].height) }
  expect choose(samples, ends, precision) == plain_choice(samples, ends, precision)
}
