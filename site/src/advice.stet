// Picks the pair of a setting and a screen to use, or says what to change if none will do.
import ./comparison { Comparison, Pair }
import ./job { Job }
import ./passes { aroma_rank }
import ./setting { Setting }
import ./sieve_test { Opening }
import ./units { Rate, as_rate }

part proofs/advice

pub type Advice = use(Pair) | slow_down(Pair, Rate) | too_dusty(Pair) | grind_finer | no_screens

pub fn Advice.named(self) -> Pair? {
  match self {
    :use(pair) | :slow_down(pair, _) | :too_dusty(pair) => pair
    :grind_finer | :no_screens => none
  }
}

// Below a test's finest sieve the curve is a guess, which matters once the dust has a limit.
pub fn guesses_dust(setting: Setting, job: Job) -> Bool {
  job.dust_limit is not none and setting.sieve_test.finest() > job.dust_size
}

// If the named pair's dust is a guess, this is the finest sieve that its setting was tested on.
pub fn Advice.dust_warning(self, job: Job) -> Opening? {
  claim if @named() is none or job.dust_limit is none { result is none }
  claim if @named() is some(pair) and job.dust_limit is not none {
    (result is none)
      == any sieve in pair.setting.sieve_test.sieves { sieve.opening <= job.dust_size }
  }

  claim if result is some(finest) and @named() is some(pair) {
    finest == pair.setting.sieve_test.sieves.map(sieve => sieve.opening).min()
  }

  pair = try @named()
  if guesses_dust(pair.setting, job) { pair.setting.sieve_test.finest() } else { none }
}

pub fn pairs_of(comparisons: [Comparison]) -> List<Pair> {
  claim every compared in comparisons {
    every pair in compared.pairs { result.has(pair) }
  }

  claim every pair in result {
    any compared in comparisons { compared.pairs.has(pair) }
  }

  comparisons.flat_map(compared => compared.pairs)
}

pub fn advise(pairs: [Pair]) -> Advice {
  claim never panics
  claim terminates
  claim if result.named() is some(pair) { pairs.has(pair) }
  claim (result is :no_screens) == pairs.is_empty()

  spec has_answer = any pair in pairs { pair.verdict == :recommended }
  claim (result is :use(_)) == has_answer
  claim if result is :use(pair) {
    pair.verdict == :recommended
      and every other in pairs { other.verdict != :recommended or not is_gentler(other, pair) }
  }

  // Of those that tie, it's the first.
  claim if result is :use(pair) {
    every at, other in pairs {
      other.verdict != :recommended or is_gentler(pair, other) or pairs[..at + 1].has(pair)
    }
  }

  claim (result is :slow_down(_, _))
    == (not has_answer
      and any pair in pairs { pair.verdict == :overloads and pair.top_output() >= 100 })
  claim if result is :slow_down(pair, feed) {
    pair.verdict == :overloads and feed.units == pair.top_output() / 100 and every other in pairs {
      other.verdict != :overloads
        or other.top_output() < pair.top_output()
        or (other.top_output() == pair.top_output() and not is_gentler(other, pair))
    }
  }

  spec has_fine_pair = any pair in pairs { is_fine(pair) }
  claim (result is :too_dusty(_))
    == (has_fine_pair and every pair in pairs { not is_fine(pair) or pair.verdict.is_too_dusty })
  claim if result is :too_dusty(pair) {
    is_fine(pair) and every other in pairs {
      not is_fine(other)
        or other.dust() > pair.dust()
        or (other.dust() == pair.dust() and not is_gentler(other, pair))
    }
  }

  if pairs.is_empty() { return :no_screens }
  if best(pairs) is some(pair) { return :use(pair) }

  if least_overloading(pairs) is some(pair) {
    // No feed can be set below 0.1 kg/h.
    if pair.top_output() < 100 { return :grind_finer }
    return :slow_down(pair, as_rate(pair.top_output()))
  }

  :too_dusty(least_dusty(pairs) else return :grind_finer)
}

spec fn is_fine(pair: Pair) -> Bool { pair.verdict != :blocked and not pair.verdict.is_too_coarse }

// It keeps more aroma, or as much in fewer passes.
spec fn is_gentler(pair: Pair, other: Pair) -> Bool {
  rank = aroma_rank(pair.passing(), pair.setting.aroma_loss)
  other_rank = aroma_rank(other.passing(), other.setting.aroma_loss)
  rank > other_rank or (rank == other_rank and pair.passing() > other.passing())
}

// In each of these three, the first of the pairs that tie is taken.
fn best(pairs: [Pair]) -> Pair? {
  pairs.filter(pair => pair.is_recommended()).max_by(pair => (pair.aroma_rank(), pair.passing()))
}

fn least_overloading(pairs: [Pair]) -> Pair? {
  pairs
    .filter(pair => pair.verdict == :overloads)
    .max_by(pair => (pair.top_output(), pair.aroma_rank(), pair.passing()))
}

fn least_dusty(pairs: [Pair]) -> Pair? {
  pairs
    .filter(pair => pair.verdict.is_too_dusty and not pair.verdict.is_too_coarse)
    .max_by(pair => (-pair.dust(), pair.aroma_rank(), pair.passing()))
}
