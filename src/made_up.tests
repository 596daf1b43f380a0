// The truck, the precision and the roads that the modules' tests share.
import ./breakpoints { Precision }
import ./energy { Truck }
import ./network { Network }
import ./survey
import ./terrain { Point, max_distance, max_sample_height }

// 1,000 Wh for each kilometre, 125 Wh for each metre up, and 75 Wh back for each metre down.
pub const lorry = Truck { flat: 1_000_000, climb: 125_000, regen: 75_000 }

// The defaults of --step and --tolerance.
pub const usual = Precision { step: 100, tolerance: 1000 }

pub fn parse(text: [u8]) -> List<survey.Road> {
  var parser = survey.Parser()
  parser.add_lines(text)
  parser.finish()
}

pub fn network_from(text: Str) -> Network { network.compress(parse(text), usual, lorry) }

// The whole range of a sample that comes after a road's first.
pub type AnyDistance = Int where 1 <= it <= max_distance
pub type AnyHeight = Int where -max_sample_height <= it <= max_sample_height

// Small ranges, so that generated samples often lie near a line, or just at the tolerance.
pub data Stride { run: Run, height: SmallHeight }
pub type Run = Int where 1 <= it <= 20
pub type SmallHeight = Int where -30 <= it <= 30
pub type SmallMargin = Int where 1 <= it <= 20
pub type Strides = List<Stride> where 2 <= it.size <= 60

// The first stride only gives the starting height.
pub fn samples_from(strides: [Stride]) -> List<Point> {
  var samples = List<Point>(), distance = 0
  for i, stride in strides {
    if i > 0 { distance += stride.run }
    samples.push(Point { distance: u32(distance), height: i32(stride.height) })
  }

  samples
}

pub fn every_ten_metres(heights: [Int]) -> List<Point> {
  List.filled_by(heights.size, i => Point { distance: u32(10_000 * i), height: i32(heights[i]) })
}

// A long road is made of a few of these. Each keeps one slope, and swings to either side of it.
pub data Stretch { samples: StretchSize, run: Run, rise: Rise, swing: Swing }
pub type StretchSize = Int where 1 <= it <= 150
pub type Rise = Int where -2 <= it <= 2
pub type Swing = Int where 0 <= it <= 12
pub type Stretches = List<Stretch> where 1 <= it.size <= 4

// The road starts at height 0, and each stretch ends on its slope.
pub fn samples_along(stretches: [Stretch]) -> List<Point> {
  var samples: List<Point> = [Point { distance: 0, height: 0 }], distance = 0, level = 0
  for stretch in stretches {
    for i in 1..=stretch.samples {
      distance += stretch.run
      level += stretch.rise
      side = if i == stretch.samples { 0 } else if i % 2 == 0 { 1 } else { -1 }
      samples.push(Point { distance: u32(distance), height: i32(level + side * stretch.swing) })
    }
  }

  samples
}
