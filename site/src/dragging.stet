// What the pointer and the arrow keys do to a curve. Distances are in percents of the chart.
import ./curve { Curve, Point, is_rising }
import ./plot { Scale, size_at, x_of }
import ./units { largest, one_percent, smallest, whole }

pub type Grip = point(Size) | line

pub fn dragged(curve: Curve, grip: Grip, scale: Scale, right: F64, up: F64) -> Curve {
  require if grip is :point(index) { index < curve.points.size }
  claim never panics
  claim result.points.size == curve.points.size

  match grip {
    :point(index) => with_point(curve, index, shifted(curve.points[index], scale, right, up))
    :line => slid(curve, right)
  }
}

pub fn with_point(take curve: Curve, index: Size, point: Point) -> Curve {
  curve.move(index, point)
  curve
}

// Returns none for a key that isn't an arrow.
pub fn nudged(curve: Curve, grip: Grip, scale: Scale, key: Str) -> Curve? {
  (right, up) = match key {
    "ArrowLeft" => (-1.0, 0.0)
    "ArrowRight" => (1.0, 0.0)
    "ArrowUp" => (0.0, 1.0)
    "ArrowDown" => (0.0, -1.0)
    else => return none
  }

  dragged(curve, grip, scale, right, up)
}

fn shifted(point: Point, scale: Scale, right: F64, up: F64) -> Point {
  tenths_up = (up * 10.0).round().to_int_clamped(-1000, 1000)
  shown = scale.convert(point.share) + tenths_up * one_percent / 10
  Point { size: size_at(x_of(point.size) + right), share: scale.convert(shown.clamp(0, whole)) }
}

// The curve keeps its shape, so it stops when either end reaches the chart's edge.
fn slid(curve: Curve, right: F64) -> Curve {
  claim result.points.size == curve.points.size
  claim every at, point in curve.points { result.points[at].share == point.share }

  prove every at, point in curve.points { point.size >= smallest + at }
  (first, last) = (curve.points[0], curve.points[curve.points.size - 1])
  distance = right.clamp(-x_of(first.size), 100.0 - x_of(last.size))
  var points = List<Point>(), lowest = smallest
  for index, point in curve.points {
    invariant points.size == index and is_rising(points)
    invariant every at, point_so_far in points {
      point_so_far.size < lowest and point_so_far.share == curve.points[at].share
    }

    // Sizes are whole micrometers, so points that were close may have to be kept apart.
    highest = largest - (curve.points.size - 1 - index)
    size = size_at(x_of(point.size) + distance).clamp(lowest, highest)
    points.push(Point { ..point, size })
    lowest = size + 1
  }

  Curve(points)
}
