// Chooses the samples at which a road's compressed line bends.
part proofs/breakpoints

import ./terrain { Height, Point, is_surveyed, later_is_farther, max_sample_height, passes_near }

pub type Margin = Int where 1 <= it <= max_sample_height

// Stored heights are multiples of `step`, and the line stays within `tolerance` of the samples.
// The rule lets any sample be a breakpoint, since rounding can't take it out of tolerance.
pub data Precision { step: Margin, tolerance: Margin } where step <= 2 * tolerance

// The heights at which a road has to start and finish, which are its junctions'.
pub data Ends { start: Height, finish: Height }

// Returns the nearest multiple of the step. A tie goes up.
pub fn Precision.round(self, height: Height) -> Height {
  require -max_sample_height <= height <= max_sample_height
  claim never panics
  claim result % @step == 0 and 2 * (result - height).abs() <= @step

  i32((height + @step / 2).floor_div(@step) * @step)
}

// Returns the point that the line goes through if it bends at this sample.
pub inline fn Precision.bend_at(self, samples: [Point], at: Int, ends: Ends) -> Point {
  height = if at == 0 {
    ends.start
  } else if at == samples.size - 1 {
    ends.finish
  } else {
    @round(samples[at].height)
  }

  Point { ..samples[at], height }
}

// Whether a straight span between these two samples is within tolerance of all those under it.
pub spec fn fits(samples: [Point], start: Int, end: Int, ends: Ends, precision: Precision) -> Bool {
  0 <= start < end < samples.size and every i in start + 1..end {
    from = precision.bend_at(samples, start, ends)
    to = precision.bend_at(samples, end, ends)
    passes_near(from, to, samples[i], precision.tolerance)
  }
}

// Returns the positions of the breakpoints among the samples, in order. Each straight span is made
// as long as it can be before the next is begun.
pub fn choose(samples: [Point], ends: Ends, precision: Precision) -> List<Int> {
  require samples.size >= 2
  proved require is_surveyed(samples)
  claim never panics
  claim result.size <= samples.size
  claim result.size >= 2 and result[0] == 0 and result[result.size - 1] == samples.size - 1
  claim every i in 1..result.size { fits(samples, result[i - 1], result[i], ends, precision) }

  var chosen: List<Int> = [0], at = 0
  while at < samples.size - 1 {
    at = span_end(samples, at, ends, precision)
    chosen.push(at)
  }

  chosen
}

// A search for a longer span gives up after this many samples plus the span's own number. Otherwise
// a road could be built on which every span's search ran to the end, and took quadratic time.
const patience = 64

// Returns the farthest sample that a line from `start` can reach, within tolerance of those
// between.
fn span_end(samples: [Point], start: Int, ends: Ends, precision: Precision) -> Int {
  require 0 <= start < samples.size - 1
  proved require is_surveyed(samples)
  claim never panics
  claim start < result < samples.size
  claim fits(samples, start, result, ends, precision)

  prove every i in start + 1..samples.size { samples[start].distance < samples[i].distance }

  origin = precision.bend_at(samples, start, ends)
  var end = start + 1
  var cone = Cone.around(slope(origin, samples[end]), precision.tolerance)
  for at in start + 2..samples.size {
    // The best span so far fits, so it's safe to give up at any time.
    invariant fits(samples, start, end, ends, precision)
    invariant keeps_near(cone, origin, samples[start + 1..at], precision.tolerance)

    bend = precision.bend_at(samples, at, ends)
    if cone.has(slope(origin, bend)) {
      proof a_line_in_the_cone_is_near(
        cone,
        origin,
        bend,
        samples[start + 1..at],
        precision.tolerance,
      )
      end = at
    }

    spec wider = cone
    cone.narrow(Cone.around(slope(origin, samples[at]), precision.tolerance))
    proof narrowing_keeps_near(wider, cone, origin, samples[start + 1..at], precision.tolerance)
    if cone.is_empty() or at - end >= patience + end - start { break }
  }

  end
}

// A fraction, so that slopes are compared exactly.
data Slope { rise: i32, run: u32 }

inline fn slope(from: Point, to: Point) -> Slope {
  Slope { rise: to.height - from.height, run: to.distance - from.distance }
}

inline fn Slope.is_below(self, other: Slope) -> Bool {
  Int(@rise) * other.run < Int(other.rise) * @run
}

// The slopes of the lines from a span's start that pass near enough to every sample so far.
data Cone { low: Slope, high: Slope }

inline fn Cone.around(sample: Slope, tolerance: Margin) -> Cone {
  Cone {
    low: Slope { ..sample, rise: sample.rise - i32(tolerance) },
    high: Slope { ..sample, rise: sample.rise + i32(tolerance) },
  }
}

inline fn Cone.has(self, line: Slope) -> Bool { not (line.is_below(@low) | @high.is_below(line)) }

inline fn Cone.is_empty(self) -> Bool { @high.is_below(@low) }

inline fn Cone.narrow(edit self, other: Cone) {
  if @low.is_below(other.low) { @low = other.low }
  if other.high.is_below(@high) { @high = other.high }
}
