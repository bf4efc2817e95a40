import ./helpers { curve_of, dragged_through }

test "two points are joined by an S on a log scale" {
  line = smooth(curve_of([(100, 0), (1600, 100)]))

  // A quarter of the way along, the S has risen by 3/16 - 2/64, which is 15.625%.
  expect (line.at(200) - 15_625).abs() <= 10
  expect (line.at(400) - 50_000).abs() <= 10
  expect (line.at(800) - 84_375).abs() <= 10
}

test "points that are in line on a log scale stay in line" {
  line = smooth(curve_of([(50, 10), (100, 20), (400, 40), (800, 50)]))
  expect (line.at(141) - 24_957).abs() <= 10
}

test "a level stretch stays level" {
  line = smooth(curve_of([(50, 0), (100, 40), (400, 40), (800, 100)]))
  expect (line.at(101), line.at(399)) == (40_000, 40_000)
}

test "a powder's curve runs from nothing to everything" {
  line = smooth_powder(curve_of([(100, 20), (400, 80)]))
  expect (line.at(10), line.at(5000)) == (0, whole)
}

test "the smooth line goes through every point that was set" (points: List<Point>) {
  curve = dragged_through(points)
  line = smooth_powder(curve)
  expect curve.points.all(point => line.at(point.size) == point.share)
}
