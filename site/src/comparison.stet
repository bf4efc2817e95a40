// Tries each screen in the loop at one setting of the grinder, and decides which to recommend.
import ./balance { Flows, balance, top_output }
import ./curve { Curve }
import ./job { Job }
import ./mill { Mill }
import ./passes
import ./screen { Screen }
import ./setting { Setting }
import ./sifting { Chance, certain, sift }
import ./smoothing { smooth, smooth_powder }
import ./units { Share, as_share, in_grams }

// The loop, balanced with one screen in it.
pub data Outcome {
  passing: Chance,
  flows: Flows,
  bag: Curve,
  fineness: Share,
  dust: Share,
  top_output: Int,
} where passing > 0 and 0 <= top_output <= 50_000_000

pub table Verdict          | is_too_coarse: Bool | is_too_dusty: Bool | is_overloaded: Bool {
  recommended              | false               | false              | false
  too_coarse               | true                | false              | false
  too_dusty                | false               | true               | false
  overloads                | false               | false              | true
  too_coarse_and_dusty     | true                | true               | false
  too_coarse_and_overloads | true                | false              | true
  too_dusty_and_overloads  | false               | true               | true
  misses_every_limit       | true                | true               | true
  blocked                  | false               | false              | false
}

// A setting and a screen, and how they do together.
pub data Pair {
  setting: Setting,
  screen: Screen,
  // The smooth line that the screen was sifted by, which is the one to draw.
  line: Curve,
  // If a screen passes nothing, the loop fills up without end, and there's no outcome.
  outcome: Outcome?,
  verdict: Verdict,
}

pub fn Pair.is_recommended(self) -> Bool { @verdict == :recommended }

// The more that passes, the fewer times the powder is ground.
pub fn Pair.passing(self) -> Chance { @outcome?.passing else 0 }

pub fn Pair.top_output(self) -> Int { @outcome?.top_output else 0 }
pub fn Pair.dust(self) -> Share { @outcome?.dust else 0 }

// The fraction of the feed's aroma that reaches the bag, which is the figure to show.
pub fn Pair.aroma_kept(self) -> F64 {
  outcome = @outcome else return 0.0
  passes.aroma_kept(outcome.passing, @setting.aroma_loss)
}

// This is only for comparing pairs, which it does exactly.
pub fn Pair.aroma_rank(self) -> i128 { passes.aroma_rank(@passing(), @setting.aroma_loss) }

// `grind` is the grinder's smooth line that the screens were tried on, which is the one to draw.
pub data Comparison { setting: Setting, grind: Curve, pairs: List<Pair> }

// Each setting is compared by itself, so its figures are the same whatever others there are.
pub fn compare_all(mill: Mill) -> List<Comparison> {
  claim never panics
  claim terminates
  claim result.size == mill.settings.all.size
  claim every at, setting in mill.settings.all {
    result[at] == compare(setting, mill.rack.screens, mill.job)
  }

  mill.settings.all.map(setting => compare(setting, mill.rack.screens, mill.job))
}

// Each pair has the figures that it would have if its setting were the only one.
pub proof fn no_setting_affects_another(mill: Mill, at: Size, alone: Mill) {
  require at < mill.settings.all.size and alone.settings.all == [mill.settings.all[at]]
  require alone.rack == mill.rack and alone.job == mill.job
  claim if compare_all(mill) returns together and compare_all(alone) returns apart {
    apart == [together[at]]
  }
}

// The recommended screens come first, and in each group, those with the fewest passes.
pub fn compare(setting: Setting, screens: [Screen], job: Job) -> Comparison {
  claim never panics
  claim terminates

  // Every screen is listed once, at this setting.
  claim result.setting == setting and every pair in result.pairs { pair.setting == setting }
  claim is_permutation(result.pairs.map(pair => pair.screen), screens)

  // The figures come from the lines that are handed out, and those come from the miller's points.
  claim result.grind == smooth_powder(setting.grind)
  claim every pair in result.pairs { pair.line == smooth(pair.screen.held) }
  claim every pair in result.pairs { is_sifted_from(pair, result.grind) }

  claim every pair in result.pairs { pair.is_recommended() == does_the_job(pair, job) }
  claim every pair in result.pairs { not pair.is_recommended() or keeps_up(pair, job) }
  claim every pair in result.pairs { bags_the_feed(pair, job) }
  claim every pair in result.pairs { has_the_bags_figures(pair, job) }
  claim every pair in result.pairs { gives_the_reason(pair, job) }

  claim every later in 0..result.pairs.size {
    every earlier in 0..later { may_precede(result.pairs[earlier], result.pairs[later]) }
  }

  grind = smooth_powder(setting.grind)
  var pairs = screens.map(screen => try_screen(setting, grind, screen, job))
  pairs.sort_by(pair => (not pair.is_recommended(), -pair.passing()))
  Comparison { setting, grind, pairs }
}

// A screen goes without an outcome only if nothing at all passes it.
pub spec fn is_sifted_from(pair: Pair, grind: Curve) -> Bool {
  sifting = sift(grind, pair.line)
  outcome = pair.outcome else return sifting.passing == 0
  outcome.passing == sifting.passing and some(outcome.bag) == sifting.bag
}

pub spec fn does_the_job(pair: Pair, job: Job) -> Bool {
  outcome = pair.outcome else return false
  outcome.bag.at(job.target_size) >= job.target_share.units * 100
    and outcome.bag.at(job.dust_size) <= (job.dust_limit?.units else 1000) * 100
    and outcome.flows.ground <= pair.setting.capacity.units * 100
}

// The harm to rule out is a mill that chokes: with the grinder full, less leaves than is fed.
pub spec fn keeps_up(pair: Pair, job: Job) -> Bool {
  outcome = pair.outcome else return false
  pair.setting.capacity.units * outcome.passing >= job.feed.units * certain
    and outcome.top_output >= outcome.flows.fed
}

pub spec fn bags_the_feed(pair: Pair, job: Job) -> Bool {
  outcome = pair.outcome else return pair.verdict == :blocked
  (feed, load) = (job.feed.units * 100, outcome.flows.ground)
  outcome.flows.bagged == feed
    and (load - 1) * outcome.passing < feed * certain <= load * outcome.passing
}

// The top output is the capacity times the share that passes, rounded down to a gram. The advice
// reads three of the figures through the pair.
pub spec fn has_the_bags_figures(pair: Pair, job: Job) -> Bool {
  outcome = pair.outcome else return true
  full_load = pair.setting.capacity.units * 100
  (pair.passing(), pair.top_output(), pair.dust())
      == (outcome.passing, outcome.top_output, outcome.dust)
    and outcome.fineness == outcome.bag.at(job.target_size)
    and outcome.dust == outcome.bag.at(job.dust_size)
    and 0 <= full_load * outcome.passing - outcome.top_output * certain < certain
}

// The verdict names each limit that the screen's own figures miss, and no other.
pub spec fn gives_the_reason(pair: Pair, job: Job) -> Bool {
  outcome = pair.outcome else return pair.verdict == :blocked
  is_coarse = outcome.fineness < job.target_share.units * 100
  is_heavy = outcome.flows.ground > pair.setting.capacity.units * 100
  is_dusty = job.dust_limit is some(limit) and outcome.dust > limit.units * 100
  is_named = match pair.verdict {
    :recommended => not is_coarse and not is_dusty and not is_heavy
    :too_coarse => is_coarse and not is_dusty and not is_heavy
    :too_dusty => is_dusty and not is_coarse and not is_heavy
    :overloads => is_heavy and not is_coarse and not is_dusty
    :too_coarse_and_dusty => is_coarse and is_dusty and not is_heavy
    :too_coarse_and_overloads => is_coarse and is_heavy and not is_dusty
    :too_dusty_and_overloads => is_dusty and is_heavy and not is_coarse
    :misses_every_limit => is_coarse and is_dusty and is_heavy
    :blocked => false
  }

  // The page marks the figures that miss by these three.
  is_named
    and pair.verdict.is_too_coarse == is_coarse
    and pair.verdict.is_too_dusty == is_dusty
    and pair.verdict.is_overloaded == is_heavy
}

spec fn may_precede(earlier: Pair, later: Pair) -> Bool {
  if (earlier.verdict == :recommended) != (later.verdict == :recommended) {
    return earlier.verdict == :recommended
  }

  (earlier.outcome?.passing else 0) >= (later.outcome?.passing else 0)
}

fn try_screen(setting: Setting, finer: Curve, screen: Screen, job: Job) -> Pair {
  line = smooth(screen.held)
  sifting = sift(finer, line)
  bag = sifting.bag else return Pair { setting, screen, line, outcome: none, verdict: :blocked }
  outcome = Outcome {
    passing: sifting.passing,
    flows: balance(in_grams(job.feed), sifting.passing),
    fineness: bag.at(job.target_size),
    dust: bag.at(job.dust_size),
    top_output: top_output(in_grams(setting.capacity), sifting.passing),
    bag,
  }

  is_fine = outcome.fineness >= as_share(job.target_share)
  is_dusty = job.dust_limit is some(limit) and outcome.dust > as_share(limit)
  fits_grinder = outcome.flows.ground <= in_grams(setting.capacity)
  Pair { setting, screen, line, outcome, verdict: judge(is_fine, is_dusty, fits_grinder) }
}

table judge(is_fine: Bool, is_dusty: Bool, fits_grinder: Bool) -> Verdict {
  true  | false | true  => :recommended
  false | false | true  => :too_coarse
  true  | true  | true  => :too_dusty
  true  | false | false => :overloads
  false | true  | true  => :too_coarse_and_dusty
  false | false | false => :too_coarse_and_overloads
  true  | true  | false => :too_dusty_and_overloads
  false | true  | false => :misses_every_limit
}
