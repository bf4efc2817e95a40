expect average(certain / 4) == 4.0
expect spread(certain / 4, 3) == [0.25, 0.1875, 0.5625]
expect spread(certain, 3) == [1.0, 0.0, 0.0]
expect aroma_kept(certain / 4, 0.0) == 1.0
expect aroma_kept(certain / 4, 100.0) == 0.0

test "the aroma agrees with following a batch around the loop" {
  var circulating = 1.0, bagged = 0.0
  for _ in 0..200 {
    circulating *= 0.9
    bagged += circulating * 0.25
    circulating *= 0.75
  }

  expect aroma_kept(certain / 4, 10.0).is_near(bagged, 1e-9)
}
