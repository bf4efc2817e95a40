test "with two fifths passing, the grinder carries two and a half times the feed" {
  flows = balance(100_000, certain * 2 / 5)
  expect (flows.ground, flows.returned, flows.bagged) == (250_000, 150_000, 100_000)
  expect top_output(200_000, certain * 2 / 5) == 80_000
}

test "nothing returns if everything passes" { expect balance(7500, certain).returned == 0 }

test "the largest feed balances on the least that can pass" {
  expect balance(50_000_000, 1).ground == 500_000_000_000_000_000
}

test "a loop that's started empty settles at the balance" (fed: Grams) {
  percent = each(3, 37, 50, 99)
  var ground = 0.0
  for _ in 0..1000 { ground = F64(fed) + ground * F64(100 - percent) / 100.0 }
  expect (F64(balance(fed, certain / 100 * percent).ground) - ground).abs() <= 1.0
}
