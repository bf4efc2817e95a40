import ./helpers { curve_of }

test "every size is found again from its position" {
  for size in smallest..=largest { expect size_at(x_of(size)) == size }
}

expect (size_at(-40.0), size_at(140.0)) == (10, 5000)

test "a line runs level to both edges, and a screen's is drawn the other way up" {
  // The axis spans a factor of 500, so 100 µm is ln 10 / ln 500 of the way along.
  curve = curve_of([(100, 10), (1000, 70)])
  expect line(curve, :finer) == "M0.00,90.00 37.05,90.00 74.10,30.00 100.00,30.00"
  expect line(curve, :passing) == "M0.00,10.00 37.05,10.00 74.10,70.00 100.00,70.00"
}

test "the heap that passes is lower by the screen's chance" {
  drawn = heaps(curve_of([(100, 0), (101, 100)]), curve_of([(100, 80)]))
  expect drawn.ground.contains(",30.00")
  expect drawn.passed.contains(",86.00")
}
