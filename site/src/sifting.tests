import ./helpers { curve_of, dragged_through }

// This grinder spreads its output evenly from 100 to 500 µm.
fn even_grind() -> Curve { curve_of([(100, 0), (500, 100)]) }

test "a screen passes each size by its own chance" {
  // A quarter is under 200 µm and all passes. Half is from 200 to 400 µm, and half of that passes.
  sifting = sift(even_grind(), curve_of([(200, 0), (400, 100)]))
  expect sifting.passing == certain / 2
  bag = sifting.bag else panic("something passes")
  expect [bag.at(100), bag.at(200), bag.at(400)] == [0, 50_000, 100_000]
}

test "a screen that holds nothing back bags just what the grinder makes" {
  sifting = sift(even_grind(), curve_of([(300, 0)]))
  expect sifting.passing == certain
  expect sifting.bag?.at(400) == 75_000
}

test "there's no bag if the screen is finer than all of the powder" {
  expect sift(even_grind(), curve_of([(50, 0), (100, 100)])) == Sifting { passing: 0, bag: none }
}

test "the bands agree with sifting one micrometer at a time" (a: List<Point>, b: List<Point>) {
  (finer, held) = (dragged_through(a), dragged_through(b))
  var expected = finer.at(10) * (whole - held.at(10))
  for size in 10..5000 {
    weight = finer.at(size + 1) - finer.at(size)
    expected += weight * (2 * whole - held.at(size) - held.at(size + 1)) / 2
  }

  // The two round the curves at different sizes, which is worth a few thousandths of a percent.
  expect (sift(finer, held).passing - expected).abs() <= 3 * whole
}
