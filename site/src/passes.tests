expect average(certain / 4) == 4.0
expect spread(certain / 4, 3) == [0.25, 0.1875, 0.5625]
expect spread(certain, 3) == [1.0, 0.0, 0.0]
expect aroma_kept(certain / 4, 0.0) == 1.0
expect aroma_kept(certain / 4, 100.0) == 0.0

test "the aroma agrees with following a batch around the loop" {
  var circulating = 1.0, bagged = 0.0
  for _ in 0..200 {
    circulating *= 0.9
    bagged += circulating * 0.25
    circulating *= 0.75
  }

  expect aroma_kept(certain / 4, 10.0).is_near(bagged, 1e-9)
}

// Adds up what's bagged on each pass, doubling the number of passes until nothing is left.
fn expect_aroma_of_a_batch(passing: Chance, tenths_lost: Int) {
  (leaves, kept) = (F64(passing) / 1e10, F64(1000 - tenths_lost) / 1000.0)
  var bagged = kept * leaves, circulating = kept * (1.0 - leaves)
  rounding = 1e-14 / (1.0 - circulating)
  for _ in 0..40 {
    bagged += circulating * bagged
    circulating *= circulating
  }

  expect (aroma_kept(passing, Percent.units(tenths_lost)) - bagged).abs() <= rounding
}

fn expect_passes_of_a_batch(passing: Chance) {
  leaves = F64(passing) / 1e10
  expect (as_fraction(passing) / leaves).is_near(1.0, 1e-12)
  expect (average(passing) * leaves).is_near(1.0, 1e-12)

  parts = spread(passing, 5)
  expect parts.size == 5
  var circulating = 1.0
  for part in parts[..4] {
    expect part.is_near(circulating * leaves, 1e-12)
    circulating -= circulating * leaves
  }

  expect parts[4].is_near(circulating, 1e-12)
}

test "the aroma follows from every loss that can be entered, whatever passes" (passing: Chance) {
  for tenths_lost in 0..=1000 { expect_aroma_of_a_batch(max(passing, 1), tenths_lost) }
}

test "the passes and the aroma agree with a batch, from the least that can pass to the most" {
  var passing = certain
  while passing > 0 {
    expect_passes_of_a_batch(passing)
    for tenths_lost in [0, 1, 69, 555, 999, 1000] { expect_aroma_of_a_batch(passing, tenths_lost) }
    passing = passing * 999 / 1000
  }
}

test "the aroma's rank ties where the aroma does, and tells the least difference" {
  // The first three are on either side of three quarters, and just at it.
  expect aroma_rank(certain / 3 + 1, 10.0) > aroma_rank(certain, 25.0)
  expect aroma_rank(certain / 3, 10.0) < aroma_rank(certain, 25.0)
  expect aroma_rank(certain * 3 / 4, 20.0) == aroma_rank(certain, 25.0)
  expect aroma_rank(1, 0.0) == aroma_rank(certain, 0.0)
    and aroma_rank(1, 0.0) > aroma_rank(certain, 0.1)
  expect aroma_rank(1, 100.0) == aroma_rank(certain, 100.0)
    and aroma_rank(1, 99.9) > aroma_rank(certain, 100.0)
}
