// A share that never falls as the size grows. For a powder, it's the share that's finer than each
// size. For a screen, it's the chance that a particle of each size is held back.
import json { Json }
import ./units { Microns, Share, largest, smallest, whole }

pub data Point { size: Microns, share: Share }
pub Point is Json

pub type Curve { pub readonly points: List<Point> }
  claim @points.size >= 1 and is_rising(@points)

pub Curve is Json

pub fn is_rising(points: [Point]) -> Bool {
  claim result == every later in 0..points.size {
    every earlier in 0..later { comes_before(points[earlier], points[later]) }
  }

  for at in 1..points.size {
    if not comes_before(points[at - 1], points[at]) { return false }
  }

  true
}

fn comes_before(a: Point, b: Point) -> Bool { a.size < b.size and a.share <= b.share }

pub fn Curve.new(take points: List<Point>) -> Curve {
  require points.size >= 1 and is_rising(points)

  Curve { points }
}

// The curve is straight between its points, and level beyond its ends.
pub fn Curve.at(self, size: Microns) -> Share {
  next = @count_up_to(size)
  if next == 0 { return @points[0].share }
  if next == @points.size { return @points[next - 1].share }
  between(@points[next - 1], @points[next], size)
}

fn between(low: Point, high: Point, size: Microns) -> Share {
  require low.size <= size < high.size and low.share <= high.share
  claim low.share <= result <= high.share

  low.share + (high.share - low.share) * (size - low.size) / (high.size - low.size)
}

// How many points are at this size or below it.
pub fn Curve.count_up_to(self, size: Microns) -> Size {
  claim result <= @points.size
  claim every at in 0..@points.size { (at < result) == (@points[at].size <= size) }

  @points.partition_point(point => point.size <= size)
}

// The size of the next point, or the largest size if there are no more.
pub fn Curve.size_after(self, size: Microns) -> Microns {
  @points.get(@count_up_to(size))?.size else largest
}

pub fn Curve.share_between(self, low: Microns, high: Microns) -> Share {
  require low <= high

  @at(high) - @at(low)
}

pub proof fn never_falls(curve: Curve, small: Microns, large: Microns) {
  require small <= large
  claim curve.at(small) <= curve.at(large)
}

pub proof fn meets_its_points(curve: Curve, index: Size) {
  require index < curve.points.size
  claim curve.at(curve.points[index].size) == curve.points[index].share
}

// Sideways, a point stops short of its neighbors. Up and down, it pushes along any in its way.
pub fn Curve.move(edit self, index: Size, to: Point) {
  require index < @points.size
  claim @points.size == old @points.size and @points[index].share == to.share

  low = if index == 0 { smallest } else { @points[index - 1].size + 1 }
  high = if index == @points.size - 1 { largest } else { @points[index + 1].size - 1 }
  moved = Point { size: to.size.clamp(low, high), share: to.share }
  @points = List.filled_by(@points.size, at => {
    if at == index { moved } else { pushed_by(moved, @points[at]) }
  })
}

fn pushed_by(moved: Point, other: Point) -> Point {
  if other.size < moved.size {
    Point { ..other, share: min(other.share, moved.share) }
  } else {
    Point { ..other, share: max(other.share, moved.share) }
  }
}

// Puts a point on the curve at this size, unless there's one already, and returns its index.
pub fn Curve.add(edit self, size: Microns) -> Size {
  claim result < @points.size and @points[result] == Point { size, share: (old self).at(size) }

  index = @count_up_to(size)
  if index > 0 and @points[index - 1].size == size { return index - 1 }
  point = Point { size, share: @at(size) }
  @points.insert(index, point)
  index
}

pub fn Curve.can_lose_point(self) -> Bool { @points.size > 2 }

pub fn Curve.remove(edit self, index: Size) {
  require index < @points.size

  if @can_lose_point() { _ = @points.remove(index) }
}
