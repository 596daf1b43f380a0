import ./made_up { SmallHeight, Strides, every_ten_metres, samples_from }
import ./terrain { max_distance }

const usual = Precision { step: 100, tolerance: 1000 }

fn chosen_from(heights: [Int], precision: Precision = usual) -> List<Int> {
  ends = Ends { start: i32(heights[0]), finish: i32(heights[heights.size - 1]) }
  choose(every_ten_metres(heights), ends, precision)
}

test "heights round to the nearest step, and ties go up" {
  expect [49, 50, -50, -51].map(height => Int(usual.round(i32(height)))) == [0, 100, 0, -100]
}

test "a hill is kept only if it's higher than the tolerance" {
  expect chosen_from([0, 1000, 0]) == [0, 2]
  expect chosen_from([0, 1001, 0]) == [0, 1, 2]
  expect chosen_from([0, -1000, 0]) == [0, 2]
  expect chosen_from([0, -1001, 0]) == [0, 1, 2]
  expect chosen_from([0, 3000, 6000, 9000, 6000, 3000, 0]) == [0, 3, 6]
}

test "a span goes on past a sample that it can't end at" {
  expect chosen_from([0, 900, -900, 900, -900, 0]) == [0, 5]
}

test "a long steady slope is one span" {
  expect chosen_from(List.filled_by(1000, i => 37 * i)) == [0, 999]
}

test "the search for a longer span gives up in the end" {
  // A level line passes near all of these, but only the last is on it.
  zigzag = List.filled_by(200, i => if i % 2 == 0 { 1000 } else { -1000 })
  expect chosen_from([0] + zigzag[..64] + [0]) == [0, 65]
  expect chosen_from([0] + zigzag + [0])[1] == 1
}

test "the longest and steepest road, at the finest and the coarsest precision" {
  samples = [
    Point { distance: 0, height: -max_sample_height },
    Point { distance: 1, height: max_sample_height },
    Point { distance: max_distance - 1, height: -max_sample_height },
    Point { distance: max_distance, height: max_sample_height },
  ]

  step = each(1, 66_666_666, max_sample_height)
  precision = Precision { step, tolerance: each(step, max_sample_height) }
  ends = Ends {
    start: precision.round(samples[0].height),
    finish: precision.round(samples[3].height),
  }

  expect choose(samples, ends, precision) == plain_choice(samples, ends, precision)
}

// Tries every end for each span, and checks every sample under it.
fn plain_choice(samples: [Point], ends: Ends, precision: Precision) -> List<Int> {
  var heights = samples.map(sample => Int(precision.round(sample.height)))
  heights[0] = ends.start
  heights[samples.size - 1] = ends.finish

  var chosen: List<Int> = [0], start = 0
  while start < samples.size - 1 {
    var best = start + 1
    for end in start + 1..samples.size {
      run = Int(samples[end].distance - samples[start].distance)
      fits = samples[start + 1..end].all(sample => {
        along = Int(sample.distance - samples[start].distance)
        line = heights[start] * (run - along) + heights[end] * along
        (line - sample.height * run).abs() <= precision.tolerance * run
      })

      if fits { best = end }
    }

    chosen.push(best)
    start = best
  }

  chosen
}

type SmallMargin = Int where 1 <= it <= 20

test "the choice matches a plain search" (
  strides: Strides,
  start: SmallHeight,
  finish: SmallHeight,
  step: SmallMargin,
  tolerance: SmallMargin,
) {
  samples = samples_from(strides)
  ends = Ends { start: i32(start), finish: i32(finish) }
  precision = Precision { step: min(step, 2 * tolerance), tolerance }
  expect choose(samples, ends, precision) == plain_choice(samples, ends, precision)
}
