import ./helpers { curve_of, cutting_at, five_cuts, plain_mill }
import ./units { Rate }

fn pairs_at_first_setting(mill: Mill) -> List<Pair> {
  compare(mill.settings.all[0], mill.rack.screens, mill.job).pairs
}

const usual = Job { feed: 60.0, target_share: 90.0, target_size: 250, dust_size: 45 }

fn pairs_for(job: Job, capacity: Rate = 120.0) -> List<Pair> {
  pairs_at_first_setting(Mill { ..cutting_at(five_cuts, capacity: capacity), job })
}

fn verdicts(job: Job, capacity: Rate = 120.0) -> List<Text> {
  pairs_for(job, capacity: capacity).map(pair => "{pair.screen.name} {pair.verdict.name}")
}

test "the screens that do the job come first, by fewest passes" {
  expect verdicts(usual)
    == ["300 recommended", "200 recommended", "500 too_coarse", "100 overloads", "15 blocked"]
}

test "a screen's figures are those worked out by hand" {
  outcome = pairs_for(usual)[0].outcome else panic("three quarters passes")
  expect (outcome.flows.ground, outcome.flows.returned) == (80_000, 20_000)
  expect (outcome.fineness, outcome.dust, outcome.top_output) == (100_000, 33_333, 90_000)
}

test "a pair's aroma is by its own setting's loss, and none is kept if nothing passes" {
  pairs = pairs_for(usual)
  expect pairs[1].screen.name == "200" and pairs[1].aroma_kept().is_near(9.0 / 11.0, 1e-9)
  expect pairs[4].verdict == :blocked and pairs[4].aroma_kept() == 0.0
}

test "a limit that's met exactly is met, and one that's missed by a hair is missed" {
  expect verdicts(usual, capacity: 120.0).has("200 recommended")
  expect verdicts(usual, capacity: 119.9).has("200 overloads")
  expect verdicts(Job { ..usual, target_share: 75.0 }).has("500 recommended")
  expect verdicts(Job { ..usual, target_share: 75.1 }).has("500 too_coarse")
  expect verdicts(Job { ..usual, dust_limit: 50.0 }).has("200 recommended")
  expect verdicts(Job { ..usual, dust_limit: 49.9 }).has("200 too_dusty")
}

test "even a screen that passes everything overloads a grinder that can't take the feed" {
  expect verdicts(usual, capacity: 59.9).has("500 too_coarse_and_overloads")
}

test "a screen that passes nothing isn't recommended, even with no target" {
  expect verdicts(Job { ..usual, target_share: 0.0 }).has("15 blocked")
}

test "a screen is overloaded by a tenth more than its top output" {
  expect verdicts(Job { ..usual, feed: 52.5 }, capacity: 70.1).has("300 recommended")
  expect verdicts(Job { ..usual, feed: 52.6 }, capacity: 70.1).has("300 overloads")
}

test "screens that tie are both listed, in the order that they were added" {
  expect pairs_at_first_setting(cutting_at([310, 300])).map(pair => pair.screen.id) == [0, 1]
}

test "a screen that passes very little still has a balance" {
  var mill = plain_mill()
  mill.rack.reshape(0, curve_of([(100, 99), (110, 100)]))
  pair = pairs_at_first_setting(mill)[3]
  expect (pair.screen.name, pair.verdict) == ("Silk", :overloads)
  expect pair.outcome?.flows.ground == 400 * 60_000
}

test "a screen that passes everything isn't recommended for powder that's coarser than the chart" {
  var mill = plain_mill()
  mill.settings.reshape(0, curve_of([(20, 0), (200, 80), (each(4999, 5000), 80)]))
  mill.rack.reshape(3, curve_of([(100, 0), (500, 0)]))
  pair = pairs_at_first_setting(mill).first_where(it => it.screen.id == 3) else panic("it's listed")
  expect pair.verdict == :too_coarse
  expect (pair.outcome?.fineness, pair.outcome?.flows.returned) == (80_000, 0)
}

expect pairs_at_first_setting(cutting_at([])).is_empty()
