import ./curve { Curve, Point }
import ./units { one_percent }

// Makes a curve from sizes and whole percents.
pub fn curve_of(pairs: [(Int, Int)]) -> Curve {
  Curve(pairs.map(((size, percent)) => Point { size, share: percent * one_percent }))
}

// Makes a curve from any points at all, as someone would by adding each and dragging it.
pub fn dragged_through(points: [Point]) -> Curve {
  var curve = curve_of([(100, 20), (400, 80)])
  for point in points {
    index = curve.add(point.size)
    curve.move(index, point)
  }

  curve
}
