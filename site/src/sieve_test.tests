import ./helpers { curve_of }

fn sieves_of(pairs: [(Int, Int)]) -> List<Sieve> {
  pairs.map(((opening, caught)) => Sieve { opening, caught })
}

test "what's finer than a sieve is all that landed below it" {
  stack = stacked(20, sieves_of([(250, 100), (500, 30), (75, 50)])) else panic("it's usable")
  expect stack.total() == 200
  expect stack.measured() == curve_of([(75, 10), (250, 35), (500, 85)])
  expect stack.grind() == curve_of([(75, 10), (250, 35), (500, 85), (1000, 100)])
}

test "an empty top sieve ends the curve" {
  stack = stacked(1, sieves_of([(500, 0), (75, 3)]))
  expect stack?.grind() == curve_of([(75, 25), (500, 100)])
}

expect stacked(0, sieves_of([(4750, 9)]))?.grind() == curve_of([(4750, 0), (5000, 100)])
expect stacked(5, []) is none
expect stacked(0, sieves_of([(75, 0)])) is none
expect stacked(5, sieves_of([(75, 1), (75, 2)])) is none
