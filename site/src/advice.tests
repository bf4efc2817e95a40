import ./comparison { compare, compare_all }
import ./curve { Point }
import ./helpers { curve_of, cutting_at, five_cuts, plain_mill, three_settings }
import ./mill { Mill }
import ./screen { Rack }
import ./units { Percent }

fn advised(mill: Mill) -> Text {
  advice = advise(pairs_of(compare_all(mill)))
  if advice is :no_screens { return "no screens" }
  pair = advice.named() else return "grind finer"
  name = "{pair.screen.name} at {pair.setting.name}"
  match advice {
    :slow_down(_, feed) => "slow {name} to {feed}"
    :too_dusty(_) => "dusty {name}"
    else => "use {name}"
  }
}

// The plain mill, with a copy of its setting that has these figures.
fn with_second(take mill: Mill, capacity: Rate, loss: Percent) -> Mill {
  _ = mill.settings.add_copy(0)
  mill.settings.set_capacity(1, capacity)
  mill.settings.set_aroma_loss(1, loss)
  mill
}

test "of one setting's screens that do the job, the one that passes the most is best" {
  expect advised(cutting_at(five_cuts)) == "use 300 at Setting 1"
}

test "of screens that tie, the first is best" {
  expect advised(cutting_at([310, 300])) == "use 310 at Setting 1"
}

test "nothing is best when the grinder can't even take the feed" {
  expect advised(cutting_at(five_cuts, capacity: 59.9)) == "slow 300 at Setting 1 to 44.9"
}

test "the slower feed is the most that any fine screen can take, rounded down to a tenth" {
  expect advised(cutting_at(five_cuts, capacity: 70.1)) == "slow 300 at Setting 1 to 52.5"
}

test "the least feed that can be set is still offered" {
  expect advised(cutting_at([200], capacity: 0.2)) == "slow 200 at Setting 1 to 0.1"
  expect advised(cutting_at([200], capacity: 0.1)) == "grind finer"
}

test "when every pair keeps the same aroma, the fewest passes win" {
  var mill = three_settings()
  loss: Percent = each(0.0, 100.0)
  for id in 0..3 { mill.settings.set_aroma_loss(id, loss) }
  expect advised(mill) == "use 30 mesh at Fine"
}

test "aroma is compared before it's rounded, and a tie between different losses goes to fewer passes" {
  // Steel passes three quarters of the first setting's powder, and all of the second's.
  var mill = with_second(plain_mill(), 150.0, 25.0)
  mill.settings.reshape(1, curve_of([(20, 0), (200, 100)]))
  mill.settings.set_aroma_loss(0, 20.0)
  expect advised(mill) == "use Steel at Setting 2"

  // A trace that's too coarse for any screen leaves both at 75.0%.
  var grind = curve_of([(20, 0), (200, 100)])
  grind.move(1, Point { size: 200, share: 99_999 })
  mill.settings.reshape(1, grind)
  expect advised(mill) == "use Steel at Setting 1"
}

test "ties go to the setting and then the screen that was added first, whatever their ids" {
  var mill = with_second(plain_mill(), 150.0, 10.0)
  mill.settings.remove(0)
  expect mill.settings.add_copy(1) == 0
  mill.rack.remove(0)
  expect mill.rack.add("Twin", curve_of([(290, 0), (300, 100)])) == 0
  expect advised(mill) == "use Steel at Setting 2"
  mill.job.feed = 200.0
  expect advised(mill) == "slow Steel at Setting 2 to 112.5"
  mill.job.dust_limit = 10.0
  expect advised(mill) == "dusty Steel at Setting 2"
}

test "ties in top output and in dust go to more aroma" {
  var mill = with_second(plain_mill(), 150.0, 9.9)
  mill.job.feed = 200.0
  expect advised(mill) == "slow Steel at Setting 2 to 112.5"
  mill.job.dust_limit = 10.0
  expect advised(mill) == "dusty Steel at Setting 2"
}

test "the highest top output is offered, though another pair keeps more aroma" {
  var mill = with_second(plain_mill(), 160.0, 50.0)
  mill.job.feed = 200.0
  expect advised(mill) == "slow Steel at Setting 2 to 120.0"
}

test "dust isn't blamed if a fine pair is within its limit, or if none is fine" {
  // Steel has 33.3% dust, and Brass 50%.
  var mill = plain_mill()
  mill.job.dust_limit = 40.0
  match each("no feed is slow enough", "none is fine") {
    "no feed is slow enough" => mill.settings.set_capacity(0, 0.1)
    else => mill.job.target_size = 15
  }

  expect advised(mill) == "grind finer"
}

test "with no screens, neither the grinder nor the dust is blamed" {
  var mill = Mill { ..plain_mill(), rack: Rack() }
  mill.job.dust_limit = 40.0
  expect advised(mill) == "no screens"
}

// A plain model of "The advice" in README.md. It goes through the pairs in the order that they were
// added, and only leaves one for another that's strictly better.
fn modeled(mill: Mill) -> Text {
  if mill.rack.screens.is_empty() { return "no screens" }
  pairs = mill.settings.all.flat_map(setting => {
    mill.rack.screens.flat_map(screen => compare(setting, [screen], mill.job).pairs)
  })

  fine = pairs.filter(
    it => it.outcome is some(got) and got.fineness >= mill.job.target_share.units * 100
  )
  clean = fine.filter(it => it.dust() <= (mill.job.dust_limit?.units else 1000) * 100)
  fitting = clean.filter(it => it.top_output() >= mill.job.feed.units * 100)
  if not fitting.is_empty() { return "use {winner(fitting, _ => 0)}" }
  if fine.is_empty() { return "grind finer" }
  if clean.is_empty() { return "dusty {winner(fine, it => -it.dust())}" }
  most = clean.map(it => it.top_output()).max() else 0
  "slow {winner(clean, it => it.top_output())} to {most / 1000}.{most / 100 % 10}"
}

fn winner(pairs: [Pair], score: fn(Pair) -> Int) -> Text {
  var at = 0
  for next, pair in pairs {
    held = pairs[at]
    (loss, held_loss) = (pair.setting.aroma_loss.units, held.setting.aroma_loss.units)
    lead = (1000 - loss) * pair.passing() * held_loss - (1000 - held_loss) * held.passing() * loss
    if (score(pair), lead, pair.passing()) > (score(held), 0, held.passing()) { at = next }
  }

  "{pairs[at].screen.name} at {pairs[at].setting.name}"
}

// There are only a few of each figure to choose from, so that ties are common.
type Pick = Int where 0 <= it < 4
data Picks { grind: Pick, capacity: Pick, loss: Pick }

test "the advice is the model's, whatever ties" (
  settings: List<Picks>,
  cuts: List<Pick>,
  feed: Pick,
  limit: Pick,
  size: Pick,
) {
  var mill = Mill { ..plain_mill(), rack: Rack() }
  mill.job.feed = Rate.units([300, 600, 1000, 3000][feed])
  mill.job.target_size = [15, 150, 250, 500][size]
  if limit > 0 {
    mill.job.dust_limit = Percent.units([100, 334, 500][limit - 1])
  }

  for pick in cuts {
    cut = [100, 200, 300, 500][pick]
    _ = mill.rack.add("{cut}", curve_of([(cut - 10, 0), (cut, 100)]))
  }

  for picks in settings {
    id = mill.settings.add_copy(0) else break
    if picks.grind == 1 { mill.settings.reshape(id, curve_of([(20, 0), (180, 100)])) }
    if picks.grind == 2 { mill.settings.reshape(id, curve_of([(110, 0), (280, 100)])) }
    mill.settings.set_capacity(id, Rate.units([750, 1000, 1500, 2000][picks.capacity]))
    mill.settings.set_aroma_loss(id, Percent.units([0, 200, 250, 1000][picks.loss]))
  }

  expect advised(mill) == modeled(mill)
}
