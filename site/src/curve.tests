import ./helpers { curve_of }

fn sample() -> Curve { curve_of([(100, 10), (200, 50), (400, 90)]) }

test "a curve is straight between its points and level beyond them" {
  expect sample().at(10) == 10_000
  expect sample().at(125) == 20_000
  expect sample().at(300) == 70_000
  expect sample().at(5000) == 90_000
}

test "a point pushes along those that it would cross" {
  var curve = sample()
  curve.move(0, Point { size: 90, share: 60_000 })
  expect curve == curve_of([(90, 60), (200, 60), (400, 90)])
  curve.move(2, Point { size: 400, share: 5000 })
  expect curve == curve_of([(90, 5), (200, 5), (400, 5)])
}

test "a point stops short of its neighbors' sizes" {
  var curve = sample()
  curve.move(1, Point { size: 5000, share: 50_000 })
  expect curve.points[1].size == 399
  curve.move(1, Point { size: 10, share: 50_000 })
  expect curve.points[1].size == 101
}

test "a point is added on the curve, and only once" {
  var curve = sample()
  expect curve.add(300) == 2
  expect curve.add(300) == 2
  expect curve == curve_of([(100, 10), (200, 50), (300, 70), (400, 90)])
}

test "the last two points can't be removed" {
  var curve = sample()
  curve.remove(1)
  curve.remove(1)
  expect curve == curve_of([(100, 10), (400, 90)])
}
