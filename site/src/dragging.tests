import ./helpers { curve_of, dragged_through }

const doubling = x_of(20)

fn sample() -> Curve { curve_of([(100, 10), (500, 90)]) }

test "up means finer for a grinder, and less held back for a screen" {
  expect dragged(sample(), :point(0), :finer, doubling, 5.0) == curve_of([(200, 15), (500, 90)])
  expect dragged(sample(), :point(0), :passing, 0.0, 5.0) == curve_of([(100, 5), (500, 90)])
}

test "a point that's dragged off the chart stops at its corner" {
  expect dragged(sample(), :point(1), :finer, 900.0, 900.0) == curve_of([(100, 10), (5000, 100)])
}

test "the line slides sideways, and keeps its shape at the edges" {
  expect dragged(sample(), :line, :finer, doubling, 30.0) == curve_of([(200, 10), (1000, 90)])
  expect dragged(sample(), :line, :finer, 900.0, 0.0) == curve_of([(1000, 10), (5000, 90)])
  expect dragged(sample(), :line, :finer, -900.0, 0.0) == curve_of([(10, 10), (50, 90)])
}

test "sliding loses no point, however crowded they are" (points: List<Point>, right: i8) {
  curve = dragged_through(points)
  moved = dragged(curve, :line, :finer, F64(right), 0.0)
  expect moved.points.map(point => point.share) == curve.points.map(point => point.share)
}
