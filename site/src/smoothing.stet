// People shape a curve by a few points. This fills in the smooth line through them, which is both
// what the page draws and what it balances.
import ./curve { Curve, Point, is_rising }
import ./units { largest, smallest, whole }

// The points that are filled in are no more than about 3% apart in size.
const log_step = 0.03
const fewest_steps = 8

// Floating point proposes each share, and it's kept between its neighbors whatever is proposed.
pub fn smooth(curve: Curve) -> Curve {
  claim every point in curve.points { result.points.has(point) }
  claim result.points.first() == curve.points.first()
    and result.points.last() == curve.points.last()

  given = curve.points
  var points: List<Point> = [given[0]]
  for index in 1..given.size {
    invariant points[0] == given[0] and points[points.size - 1] == given[index - 1]

    end = given[index]
    for proposed in cubic_before(given, index) {
      invariant points.size >= 1 and is_rising(points) and points[0] == given[0]
      invariant points[points.size - 1].size < end.size
        and points[points.size - 1].share <= end.share

      last = points[points.size - 1]
      if last.size < proposed.size < end.size {
        points.push(Point { ..proposed, share: proposed.share.clamp(last.share, end.share) })
      }
    }

    points.push(end)
  }

  Curve(points)
}

// A powder has nothing under the smallest size or over the largest, unless its points say so.
pub fn smooth_powder(curve: Curve) -> Curve {
  claim every point in curve.points { result.points.has(point) }
  claim curve.points[0].size == smallest or result.at(smallest) == 0
  claim curve.points.last()?.size == largest or result.at(largest) == whole

  var points = curve.points
  if points[0].size > smallest { points.insert(0, Point { size: smallest, share: 0 }) }
  if points[points.size - 1].size < largest { points.push(Point { size: largest, share: whole }) }
  smooth(Curve(points))
}

// Points along a Hermite cubic, on a log scale of size, in the gap before the one at this index.
fn cubic_before(points: [Point], index: Int) -> List<Point> {
  require 0 < index < points.size

  (start, end) = (points[index - 1], points[index])
  width = log_gap(start, end)
  (start_rise, end_rise) = (slope_at(points, index - 1) * width, slope_at(points, index) * width)
  steps = max((width / log_step).ceil().to_int_clamped(), fewest_steps)

  List.filled_by(steps - 1, step => {
    // Sizes are whole micrometers, so round the size first, and find the share that goes with it.
    exact_size = F64(start.size) * (width * F64(step + 1) / F64(steps)).exp()
    size = exact_size.round().to_int_clamped(smallest, largest)
    t = (F64(size) / F64(start.size)).ln() / width
    eased = F64(end.share - start.share) * t * t * (3.0 - 2.0 * t)
    bend = t * (1.0 - t) * (start_rise * (1.0 - t) - end_rise * t)
    Point { size, share: (F64(start.share) + eased + bend).round().to_int_clamped(0, whole) }
  })
}

// This is Fritsch and Butland's weighted harmonic mean, with which the cubic never overshoots.
fn slope_at(points: [Point], index: Int) -> F64 {
  require 0 <= index < points.size

  if index == 0 or index == points.size - 1 { return 0.0 }
  (before, here, after) = (points[index - 1], points[index], points[index + 1])
  if before.share == here.share or here.share == after.share { return 0.0 }

  (left, right) = (log_gap(before, here), log_gap(here, after))
  left_slope = F64(here.share - before.share) / left
  right_slope = F64(after.share - here.share) / right
  3.0 * (left + right) / ((left + 2.0 * right) / left_slope + (2.0 * left + right) / right_slope)
}

fn log_gap(start: Point, end: Point) -> F64 { (F64(end.size) / F64(start.size)).ln() }
