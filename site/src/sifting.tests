import ./helpers { curve_of, dragged_through }
import ./smoothing { smooth, smooth_powder }

// This grinder spreads its output evenly from 100 to 500 µm.
fn even_grind() -> Curve { curve_of([(100, 0), (500, 100)]) }

test "a screen passes each size by its own chance" {
  // A quarter is under 200 µm and all passes. Half is from 200 to 400 µm, and half of that passes.
  sifting = sift(even_grind(), curve_of([(200, 0), (400, 100)]))
  expect sifting.passing == certain / 2
  bag = sifting.bag else panic("something passes")
  expect [bag.at(100), bag.at(200), bag.at(400)] == [0, 50_000, 100_000]

  // The quarter from 200 to 300 µm passes three times in four.
  expect bag.at(300) == 87_500
}

test "a screen that holds nothing back bags just what the grinder makes" {
  sifting = sift(even_grind(), curve_of([(300, 0)]))
  expect sifting.passing == certain
  expect sifting.bag?.at(400) == 75_000
}

test "there's no bag if the screen is finer than all of the powder" {
  expect sift(even_grind(), curve_of([(50, 0), (100, 100)])) == Sifting { passing: 0, bag: none }
}

test "powder beyond either end of the sizes has the screen's chance at that end" {
  sifting = sift(curve_of([(10, 20), (5000, 60)]), curve_of([(300, 50)]))
  expect sifting.passing == certain / 2
  expect (sifting.bag?.at(10), sifting.bag?.at(5000)) == (20_000, 60_000)

  // This one passes all of the fine fifth, and none of the two fifths that are over the largest.
  shut = sift(curve_of([(10, 20), (20, 20), (30, 60)]), curve_of([(10, 0), (20, 100)]))
  expect (shut.passing, shut.bag?.at(10)) == (certain / 5, whole)
}

test "the bands agree with sifting one micrometer at a time" (a: List<Point>, b: List<Point>) {
  (finer, held) = (dragged_through(a), dragged_through(b))
  var expected = finer.at(10) * (whole - held.at(10))
  for size in 10..5000 {
    weight = finer.at(size + 1) - finer.at(size)
    expected += weight * (2 * whole - held.at(size) - held.at(size + 1)) / 2
  }

  expected += (whole - finer.at(5000)) * (whole - held.at(5000))

  // The two round the curves at different sizes, which is worth a few thousandths of a percent.
  expect (sift(finer, held).passing - expected).abs() <= 3 * whole
}

// Follows the return a micrometer at a time, and gives the most by which it and the bag miss what
// was ground, at any size.
fn worst_imbalance(finer: Curve, held: Curve) -> Int {
  sifting = sift(finer, held)
  var returned = finer.at(10) * held.at(10), worst = 0
  for size in 10..=5000 {
    if size > 10 {
      returned += (finer.at(size) - finer.at(size - 1)) * (held.at(size - 1) + held.at(size)) / 2
    }

    bagged = (sifting.bag?.at(size) else 0) * sifting.passing / whole
    worst = max(worst, (bagged + returned - finer.at(size) * whole).abs())
  }

  worst
}

test "at each size, the bag and the return add up to what was ground" (
  a: List<Point>,
  b: List<Point>,
) {
  (finer, held) = (dragged_through(a), dragged_through(b))
  expect worst_imbalance(smooth_powder(finer), smooth(held)) <= certain / 5000
  expect worst_imbalance(finer, held) <= certain / 5000
}

test "a narrow grind on a sharp screen is as fine between the curves' points as it should be" {
  steep = curve_of([(500, 0), (600, 100)])
  (finer, held) = (smooth_powder(steep), smooth(steep))
  expect worst_imbalance(finer, held) <= certain / 5000

  // As the two curves are alike, the bag's share under a size is 1 - (1 - the grinder's)^2.
  expect finer.at(541) == 40_011
  expect ((sift(finer, held).bag?.at(541) else 0) - 64_013).abs() <= 10
}
