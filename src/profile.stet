// One compressed road: its breakpoints, and the climbing that's hidden between them.
part proofs/profile

import ./breakpoints { Ends, Margin, Precision, fits }
import ./energy { Truck, backward_energy, covering_keeps_the_climbing, forward_energy, max_hidden }
import ./terrain {
  Point, Terrain, a_survey_is_bounded, goes_forward, hills_between, is_surveyed, later_is_farther,
  max_sample_height, passes_near, total_climb, total_descent,
}

pub type Climb = Int where it >= 0

// `hidden[i]` is how far the road goes up, and comes down again, between points i and i + 1, beyond
// what a straight line between them does.
pub data Profile { points: List<Point>, hidden: List<Climb> }
  where points.size >= 2, hidden.size == points.size - 1

pub fn Profile.start(self) -> Point { @points[0] }
pub fn Profile.finish(self) -> Point { @points[@points.size - 1] }

// The drive from start to finish, as the truck will estimate it.
pub fn Profile.terrain(self) -> Terrain {
  claim result.length == @finish().distance - @start().distance
  claim result.climb == total_climb(@points) + @hidden.sum()
  claim result.descent == total_descent(@points) + @hidden.sum()

  Terrain.along(@points).with_hills(@hidden.sum())
}

// Whether the profile is no cheaper than the samples in either direction, and would be with a step
// less of hidden climbing.
pub spec fn hides_just_enough(profile: Profile, samples: [Point], step: Int, truck: Truck) -> Bool {
  hills = profile.hidden.sum()
  costs_enough(profile.points, hills, samples, truck)
    and (hills == 0 or not costs_enough(profile.points, hills - step, samples, truck))
}

spec fn costs_enough(points: [Point], hills: Int, samples: [Point], truck: Truck) -> Bool {
  forward_energy(truck, points, hills) >= forward_energy(truck, samples, 0)
    and backward_energy(truck, points, hills) >= backward_energy(truck, samples, 0)
}

// Whether the profile goes up at least as far as the samples do, whichever way it's driven.
pub spec fn keeps_the_climbing(profile: Profile, samples: [Point]) -> Bool {
  total_climb(profile.points) + profile.hidden.sum() >= total_climb(samples)
    and total_descent(profile.points) + profile.hidden.sum() >= total_descent(samples)
}

// Whether the line through the points is within tolerance of every sample but the two at the
// junctions. That includes the samples at which it bends.
pub spec fn stays_near(points: [Point], samples: [Point], tolerance: Int) -> Bool {
  goes_forward(points) and every span in 1..points.size {
    (from, to) = (points[span - 1], points[span])
    every i in 1..samples.size - 1 {
      if from.distance <= samples[i].distance <= to.distance {
        passes_near(from, to, samples[i], tolerance)
      }
    }
  }
}

// Whether each span records the hills of the samples under it.
pub spec fn records_hills_in_place(profile: Profile, samples: [Point], step: Int) -> Bool {
  points = profile.points
  hills = range_list(0, points.size - 1)
    .map(span => hills_between(samples, points[span].distance, points[span + 1].distance))
  shares_match(profile.hidden, hills, step)
}

// Whether each share is within a step of its span's hills. The last may be more. One may be less
// only where the total has run out, and was too little for the hills up to there.
spec fn shares_match(shares: [Int], hills: [Int], step: Int) -> Bool {
  shares.size == hills.size and every span in 0..shares.size {
    has_run_out =
      shares[..span + 1].sum() == shares.sum() and shares.sum() < hills[..span + 1].sum()
    (shares[span] < hills[span] + step or span == shares.size - 1)
      and (shares[span] > hills[span] - step or has_run_out)
  }
}

pub fn compress(samples: [Point], ends: Ends, precision: Precision, truck: Truck) -> Profile {
  require samples.size >= 2
  proved require is_surveyed(samples)
  claim never panics

  // The road keeps its exact length, and ends at its junctions' heights.
  claim result.start() == Point { distance: samples[0].distance, height: ends.start }
  claim result.finish()
    == Point { distance: samples[samples.size - 1].distance, height: ends.finish }

  claim hides_just_enough(result, samples, precision.step, truck)
  claim keeps_the_climbing(result, samples)
  claim stays_near(result.points, samples, precision.tolerance)
  claim records_hills_in_place(result, samples, precision.step)
  claim result.hidden.sum() <= max_hidden

  proof a_survey_is_bounded(samples)
  chosen = breakpoints.choose(samples, ends, precision)
  points = chosen.map(at => precision.bend_at(samples, at, ends))
  proof fitting_spans_stay_near(samples, chosen, points, ends, precision)
  (coded, surveyed) = (Terrain.along(points), Terrain.along(samples))
  steps = truck.hidden_steps_needed(coded, surveyed, precision.step)
  proof covering_keeps_the_climbing(truck, coded, steps * precision.step, surveyed)
  hidden = share_out(steps * precision.step, samples, chosen, precision.step)
  proof spans_hold_the_chosen_samples(samples, chosen, points)
  Profile { points, hidden }
}

// Divides a road's hidden climbing among its spans, so that each hill is recorded where it is. What
// was only added to make up for rounding or a moved junction goes to the last span. A hill is
// measured on the samples alone, so that neither of those can push it out of its span.
//
// This works on running totals. Rounding up each span by itself would add a little for every span.
fn share_out(total: Int, samples: [Point], chosen: [Int], step: Margin) -> List<Climb> {
  require total >= 0, chosen.size >= 2
  proved require is_surveyed(samples), picks_in_order(chosen, samples)
  claim never panics
  claim result.size == chosen.size - 1 and result.sum() == total
  claim shares_match(result, hills_of_spans(samples, chosen), step)

  proof a_survey_is_bounded(samples)
  spec each_span = hills_of_spans(samples, chosen)
  var shares = List<Climb>(), given = 0, hills = 0
  for span in 0..chosen.size - 2 {
    invariant shares.size == span and shares.sum() == given and given <= total
    invariant hills == each_span[..span].sum() and hills >= 0
    invariant hills <= 4 * max_sample_height * chosen[span]
    invariant given == min(hills.ceil_div(step) * step, total)
    invariant every i in 0..span { shares[i] < each_span[i] + step }
    invariant every i in 0..span {
      shares[i] > each_span[i] - step
        or (shares[..i + 1].sum() == total and total < each_span[..i + 1].sum())
    }

    surveyed = Terrain.along(samples[chosen[span]..chosen[span + 1] + 1])
    hills += min(surveyed.climb, surveyed.descent)
    due = min(hills.ceil_div(step) * step, total)
    shares.push(due - given)
    given = due
  }

  shares.push(total - given)
  shares
}
