// Picks the pair of a setting and a screen to use, or says what to change if none will do.
import ./comparison { Comparison, Trial }
import ./passes { aroma_rank }
import ./units { Rate, as_rate }

pub type Advice = use(Trial) | slow_down(Trial, Rate) | too_dusty(Trial) | grind_finer

pub fn Advice.named(self) -> Trial? {
  match self {
    :use(pair) | :slow_down(pair, _) | :too_dusty(pair) => pair
    :grind_finer => none
  }
}

pub fn advise(comparisons: [Comparison]) -> Advice {
  pairs = comparisons.flat_map(compared => compared.trials)
  if best(pairs) is some(pair) { return :use(pair) }

  if least_overloading(pairs) is some(pair) {
    // No feed can be set below 0.1 kg/h.
    if pair.top_output() < 100 { return :grind_finer }
    return :slow_down(pair, as_rate(pair.top_output()))
  }

  :too_dusty(least_dusty(pairs) else return :grind_finer)
}

// In each of these three, the first of the pairs that tie is taken.
fn best(pairs: [Trial]) -> Trial? {
  pairs.filter(pair => pair.is_recommended()).max_by(pair => (aroma_of(pair), pair.passing()))
}

fn least_overloading(pairs: [Trial]) -> Trial? {
  pairs
    .filter(pair => pair.verdict == :overloads)
    .max_by(pair => (pair.top_output(), aroma_of(pair), pair.passing()))
}

fn least_dusty(pairs: [Trial]) -> Trial? {
  pairs
    .filter(pair => pair.verdict.is_too_dusty and not pair.verdict.is_too_coarse)
    .max_by(pair => (-pair.dust(), aroma_of(pair), pair.passing()))
}

fn aroma_of(pair: Trial) -> i128 { aroma_rank(pair.passing(), pair.setting.aroma_loss) }
