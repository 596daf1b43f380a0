// Makes roads for the tests.
import ./terrain { Point }

// Small ranges, so that generated samples often lie near a line, or just at the tolerance.
pub data Stride { run: Run, height: SmallHeight }
pub type Run = Int where 1 <= it <= 20
pub type SmallHeight = Int where -30 <= it <= 30
pub type Strides = List<Stride> where 2 <= it.size <= 60

// The first stride only gives the starting height.
pub fn samples_from(strides: [Stride]) -> List<Point> {
  var samples = List<Point>(), distance = 0
  for i, stride in strides {
    if i > 0 { distance += stride.run }
    samples.push(Point { distance: u32(distance), height: i32(stride.height) })
  }

  samples
}

pub fn every_ten_metres(heights: [Int]) -> List<Point> {
  List.filled_by(heights.size, i => Point { distance: u32(10_000 * i), height: i32(heights[i]) })
}
