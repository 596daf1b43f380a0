// Makes roads for the tests.
import ./terrain { Point }

// Small ranges, so that generated samples often lie near a line, or just at the tolerance.
pub data Stride { run: Run, height: SmallHeight }
pub type Run = Int where 1 <= it <= 20
pub type SmallHeight = Int where -30 <= it <= 30
pub type Strides = List<Stride> where 2 <= it.size <= 60

// The first stride only gives the starting height.
pub fn samples_from(strides: [Stride]) -> List<Point> {
  var samples = List<Point>(), distance = 0
  for i, stride in strides {
    if i > 0 { distance += stride.run }
    samples.push(Point { distance: u32(distance), height: i32(stride.height) })
  }

  samples
}

pub fn every_ten_metres(heights: [Int]) -> List<Point> {
  List.filled_by(heights.size, i => Point { distance: u32(10_000 * i), height: i32(heights[i]) })
}

// A long road is made of a few of these. Each keeps one slope, and swings to either side of it.
pub data Stretch { samples: StretchSize, run: Run, rise: Rise, swing: Swing }
pub type StretchSize = Int where 1 <= it <= 150
pub type Rise = Int where -2 <= it <= 2
pub type Swing = Int where 0 <= it <= 12
pub type Stretches = List<Stretch> where 1 <= it.size <= 4

// The road starts at height 0, and each stretch ends on its slope.
pub fn samples_along(stretches: [Stretch]) -> List<Point> {
  var samples: List<Point> = [Point { distance: 0, height: 0 }], distance = 0, level = 0
  for stretch in stretches {
    for i in 1..=stretch.samples {
      distance += stretch.run
      level += stretch.rise
      side = if i == stretch.samples { 0 } else if i % 2 == 0 { 1 } else { -1 }
      samples.push(Point { distance: u32(distance), height: i32(level + side * stretch.swing) })
    }
  }

  samples
}
