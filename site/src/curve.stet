// A share that never falls as the size grows. For a powder, it's the share that's finer than each
// size. For a screen, it's the chance that a particle of each size is held back.
import json { Json }
import ./units { Microns, Share, largest, smallest, whole }

pub data Point { size: Microns, share: Share }
pub Point is Json

pub type Curve { pub readonly points: List<Point> }
  claim @points.size >= 1 and is_rising(@points)

pub Curve is Json

pub fn is_rising(points: [Point]) -> Bool {
  claim result == every later in 0..points.size {
    every earlier in 0..later { comes_before(points[earlier], points[later]) }
  }

  for at in 1..points.size {
    if not comes_before(points[at - 1], points[at]) { return false }
  }

  true
}

fn comes_before(a: Point, b: Point) -> Bool { a.size < b.size and a.share <= b.share }

pub fn Curve.new(take points: List<Point>) -> Curve {
  require points.size >= 1 and is_rising(points)

  Curve { points }
}

// The curve is straight between its points, and level beyond its ends.
pub fn Curve.at(self, size: Microns) -> Share {
  next = @count_up_to(size)
  if next == 0 { return @points[0].share }
  if next == @points.size { return @points[next - 1].share }
  between(@points[next - 1], @points[next], size)
}

fn between(low: Point, high: Point, size: Microns) -> Share {
  require low.size <= size < high.size and low.share <= high.share
  claim low.share <= result <= high.share

  low.share + (high.share - low.share) * (size - low.size) / (high.size - low.size)
}

// How many points are at this size or below it.
pub fn Curve.count_up_to(self, size: Microns) -> Size {
  claim result <= @points.size
  claim every at in 0..@points.size { (at < result) == (@points[at].size <= size) }

  @points.partition_point(point => point.size <= size)
}

// The size of the next point, or the largest size if there are no more.
pub fn Curve.size_after(self, size: Microns) -> Microns {
  claim (result > size or size == largest) and @is_straight(size, result)

  @points.get(@count_up_to(size))?.size else largest
}

pub spec fn Curve.is_straight(self, low: Int, high: Int) -> Bool {
  every point in @points { point.size <= low or point.size >= high }
}

pub fn Curve.share_between(self, low: Microns, high: Microns) -> Share {
  require low <= high

  @at(high) - @at(low)
}

pub proof fn never_falls(curve: Curve, small: Microns, large: Microns) {
  require small <= large
  claim curve.at(small) <= curve.at(large)
}

pub proof fn meets_its_points(curve: Curve, index: Size) {
  require index < curve.points.size
  claim curve.at(curve.points[index].size) == curve.points[index].share
}

pub proof fn is_level_beyond_its_ends(curve: Curve, size: Microns) {
  spec first = curve.points[0]
  spec last = curve.points[curve.points.size - 1]
  claim if size <= first.size { curve.at(size) == first.share }
  claim if size >= last.size { curve.at(size) == last.share }
}

// Where it has no points, a curve is a straight line, to within a thousandth of a percent.
pub proof fn follows_its_chord(curve: Curve, low: Microns, size: Microns, high: Microns) {
  require low <= size <= high and low < high and curve.is_straight(low, high)

  spec (risen, rise) = (curve.at(size) - curve.at(low), curve.at(high) - curve.at(low))
  claim (risen * (high - low) - rise * (size - low)).abs() <= high - low

  next = curve.count_up_to(low)
  if 0 < next < curve.points.size {
    (start, end) = (curve.points[next - 1], curve.points[next])
    is_on_the_segment(curve, next, low)
    is_on_the_segment(curve, next, size)
    is_on_the_segment(curve, next, high)
    (width, slope) = (end.size - start.size, end.share - start.share)
    at_low = slope * (low - start.size) - width * (curve.at(low) - start.share)
    at_size = slope * (size - start.size) - width * (curve.at(size) - start.share)
    at_high = slope * (high - start.size) - width * (curve.at(high) - start.share)
    off = risen * (high - low) - rise * (size - low)

    // All that's off the chord is what was rounded away at the three sizes.
    prove width * off == (high - size) * at_low + (size - low) * at_high - (high - low) * at_size
    prove 0 <= (high - size) * at_low <= (high - size) * width
    prove 0 <= (size - low) * at_high <= (size - low) * width
    prove -width * (high - low) <= width * off <= width * (high - low)
  }
}

proof fn is_on_the_segment(curve: Curve, next: Int, size: Microns) {
  require 0 < next < curve.points.size

  spec (start, end) = (curve.points[next - 1], curve.points[next])

  require start.size <= size <= end.size

  spec width = end.size - start.size
  claim 0
    <= (end.share - start.share) * (size - start.size) - width * (curve.at(size) - start.share)
    < width
}

// Shares are rounded down, so a curve that's short of everything stays so until its next point.
pub proof fn fills_only_at_a_point(curve: Curve, low: Microns, size: Microns) {
  require low <= size and curve.is_straight(low, size + 1)
  claim (curve.at(size) == whole) == (curve.at(low) == whole)
}

// Sideways, a point stops short of its neighbors. Up and down, it pushes along any in its way.
pub fn Curve.move(edit self, index: Size, to: Point) {
  require index < @points.size
  claim @points.size == old @points.size and @points[index].share == to.share

  low = if index == 0 { smallest } else { @points[index - 1].size + 1 }
  high = if index == @points.size - 1 { largest } else { @points[index + 1].size - 1 }
  moved = Point { size: to.size.clamp(low, high), share: to.share }
  @points = List.filled_by(@points.size, at => {
    if at == index { moved } else { pushed_by(moved, @points[at]) }
  })
}

fn pushed_by(moved: Point, other: Point) -> Point {
  if other.size < moved.size {
    Point { ..other, share: min(other.share, moved.share) }
  } else {
    Point { ..other, share: max(other.share, moved.share) }
  }
}

// Puts a point on the curve at this size, unless there's one already, and returns its index.
pub fn Curve.add(edit self, size: Microns) -> Size {
  claim result < @points.size and @points[result] == Point { size, share: (old self).at(size) }
  claim every point in old @points { @points.has(point) }

  index = @count_up_to(size)
  if index > 0 and @points[index - 1].size == size { return index - 1 }
  point = Point { size, share: @at(size) }
  @points.insert(index, point)
  index
}

pub fn Curve.can_lose_point(self) -> Bool { @points.size > 2 }

pub fn Curve.remove(edit self, index: Size) {
  require index < @points.size

  spec before = old @points
  claim @points == if before.size > 2 { before[..index] + before[index + 1..] } else { before }

  if @can_lose_point() { _ = @points.remove(index) }
}
