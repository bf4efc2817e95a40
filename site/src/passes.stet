// How often powder is ground on its way to the bag. It has the same chance of leaving each time
// around, so the number of passes has a geometric distribution.
import ./sifting { Chance, certain }
import ./units { Percent, as_share, whole }

pub fn as_fraction(passing: Chance) -> F64 { F64(passing) / F64(certain) }

pub fn average(passing: Chance) -> F64 {
  // Ground this many times, with this much leaving each time, all of the powder leaves.
  claim if passing > 0 { (result * F64(passing) / F64(certain) - 1.0).abs() <= 1e-12 }

  1.0 / as_fraction(passing)
}

// The fractions of the bag that were ground once, twice and so on. The last is `most` or more.
pub fn spread(passing: Chance, most: Size) -> List<F64> {
  leaves = as_fraction(passing)
  List.filled_by(most, earlier => {
    still_there = (1.0 - leaves).powi(earlier)
    if earlier == most - 1 { still_there } else { still_there * leaves }
  })
}

// The fraction of the feed's aroma that reaches the bag.
pub fn aroma_kept(passing: Chance, loss: Percent) -> F64 {
  // Each pass bags some of the aroma and destroys some, and in the end it has all gone one way or
  // the other. The loss is in tenths of a percent, just as it was entered.
  spec bagged = F64(1000 - loss.units) * F64(passing)
  spec destroyed = F64(loss.units) * F64(certain)
  claim if passing > 0 { (result - bagged / (bagged + destroyed)).abs() <= 1e-5 }

  leaves = as_fraction(passing)
  kept = 1.0 - F64(as_share(loss)) / F64(whole)
  leaves * kept / (1.0 - (1.0 - leaves) * kept)
}

// Two ratios whose divisors are at most 1000 are equal, or else at least a millionth apart.
const rank_scale = 1_000_000

// This goes up with the aroma that's kept, and is the same only where that's exactly the same,
// which floating point couldn't tell. It's the aroma that's bagged for each part that's destroyed.
pub fn aroma_rank(passing: Chance, loss: Percent) -> i128 {
  if loss.units == 0 { return i128(1000 * certain) * rank_scale }
  i128((1000 - loss.units) * passing) * rank_scale / i128(loss.units)
}

// Whether the first bags more aroma for each part that it destroys, as `aroma_kept` counts those.
pub spec fn keeps_more(
  passing: Chance,
  loss: Percent,
  other_passing: Chance,
  other_loss: Percent,
) -> Bool {
  (1000 - loss.units) * passing * other_loss.units
    > (1000 - other_loss.units) * other_passing * loss.units
}

pub proof fn the_rank_is_exact(
  passing: Chance,
  loss: Percent,
  other_passing: Chance,
  other_loss: Percent,
) {
  require passing > 0 and other_passing > 0
  claim (aroma_rank(passing, loss) > aroma_rank(other_passing, other_loss))
    == keeps_more(passing, loss, other_passing, other_loss)

  if loss.units > 0 and other_loss.units > 0 {
    (bagged, other_bagged) =
      ((1000 - loss.units) * passing, (1000 - other_loss.units) * other_passing)
    scaling_keeps_order(bagged, loss.units, other_bagged, other_loss.units)
  }
}

proof fn scaling_keeps_order(a: Int, b: Int, c: Int, d: Int) {
  require a >= 0 and c >= 0 and 1 <= b <= 1000 and 1 <= d <= 1000
  claim (a * rank_scale / b > c * rank_scale / d) == (a * d > c * b)

  (left, right) = (a * rank_scale / b, c * rank_scale / d)
  prove left * b * d <= a * d * rank_scale < (left + 1) * b * d
  prove right * b * d <= c * b * rank_scale < (right + 1) * b * d

  // This is why the scale is large enough that rounding down can't hide a difference.
  prove b * d <= rank_scale
}
