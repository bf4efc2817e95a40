// Tries each screen in the loop, and decides which to recommend.
import ./balance { Flows, balance, top_output }
import ./curve { Curve }
import ./job { Job }
import ./screen { Screen }
import ./sifting { Chance, certain, sift }
import ./smoothing { smooth }
import ./units { Rate, Share, as_rate, as_share, in_grams }

// The loop, balanced with one screen in it.
pub data Outcome {
  passing: Chance,
  flows: Flows,
  bag: Curve,
  fineness: Share,
  dust: Share,
  top_output: Int,
}

pub type Verdict = recommended | too_coarse | overloads | too_coarse_and_overloads | blocked

pub fn Verdict.is_too_coarse(self) -> Bool { self is :too_coarse | :too_coarse_and_overloads }
pub fn Verdict.is_overloaded(self) -> Bool { self is :overloads | :too_coarse_and_overloads }

// If a screen passes nothing, the loop fills up without end, and there's no outcome.
pub data Trial { screen: Screen, outcome: Outcome?, verdict: Verdict }

pub fn Trial.is_recommended(self) -> Bool { @verdict == :recommended }

// The more that passes, the fewer times the powder is ground.
fn Trial.passing(self) -> Chance { @outcome?.passing else 0 }

// The recommended screens come first, and in each group, those with the fewest passes.
pub fn compare(finer: Curve, screens: [Screen], job: Job) -> List<Trial> {
  // Every screen is listed once.
  claim is_permutation(result.map(trial => trial.screen), screens)
  claim every trial in result { trial.is_recommended() == does_the_job(trial, job) }
  claim every trial in result { not trial.is_recommended() or keeps_up(trial, job) }
  claim every trial in result { bags_the_feed(trial, job) }

  trials = screens.map(screen => try_screen(finer, screen, job))
  trials.sorted_by(trial => (not trial.is_recommended(), -trial.passing()))
}

spec fn does_the_job(trial: Trial, job: Job) -> Bool {
  outcome = trial.outcome else return false
  outcome.bag.at(job.target_size) >= job.target_share.units * 100
    and outcome.flows.ground <= job.capacity.units * 100
}

// The harm to rule out is a mill that chokes: with the grinder full, less leaves than is fed.
spec fn keeps_up(trial: Trial, job: Job) -> Bool {
  outcome = trial.outcome else return false
  job.capacity.units * outcome.passing >= job.feed.units * certain
    and outcome.top_output >= outcome.flows.fed
}

spec fn bags_the_feed(trial: Trial, job: Job) -> Bool {
  outcome = trial.outcome else return trial.verdict == :blocked
  (feed, load) = (job.feed.units * 100, outcome.flows.ground)
  outcome.flows.bagged == feed
    and (load - 1) * outcome.passing < feed * certain <= load * outcome.passing
}

fn try_screen(finer: Curve, screen: Screen, job: Job) -> Trial {
  sifting = sift(finer, smooth(screen.held))
  bag = sifting.bag else return Trial { screen, outcome: none, verdict: :blocked }
  outcome = Outcome {
    passing: sifting.passing,
    flows: balance(in_grams(job.feed), sifting.passing),
    fineness: bag.at(job.target_size),
    dust: bag.at(job.dust_size),
    top_output: top_output(in_grams(job.capacity), sifting.passing),
    bag,
  }

  is_fine = outcome.fineness >= as_share(job.target_share)
  fits_grinder = outcome.flows.ground <= in_grams(job.capacity)
  Trial { screen, outcome, verdict: judge(is_fine, fits_grinder) }
}

table judge(is_fine: Bool, fits_grinder: Bool) -> Verdict {
  true  | true  => :recommended
  false | true  => :too_coarse
  true  | false => :overloads
  false | false => :too_coarse_and_overloads
}

// Of the recommended screens, the one that costs the least aroma.
pub fn best(trials: [Trial]) -> Trial? {
  claim (result is none) == every trial in trials { not trial.is_recommended() }
  claim if result is some(chosen) {
    trials.has(chosen) and chosen.is_recommended() and every other in trials {
      not other.is_recommended() or other.passing() <= chosen.passing()
    }
  }

  trials.filter(trial => trial.is_recommended()).min_by(trial => -trial.passing())
}

// Of the screens that only overload the grinder, the one that can be fed fastest, and that feed.
pub fn slower_feed(trials: [Trial]) -> (Trial, Rate)? {
  trial = try trials.filter(it => it.verdict == :overloads).min_by(it => -it.passing())
  outcome = try trial.outcome
  if outcome.top_output < 100 { return none }
  (trial, as_rate(outcome.top_output))
}
