// How often powder is ground on its way to the bag. It has the same chance of leaving each time
// around, so the number of passes has a geometric distribution.
import ./sifting { Chance, certain }
import ./units { Percent, as_share, whole }

pub fn as_fraction(passing: Chance) -> F64 { F64(passing) / F64(certain) }

pub fn average(passing: Chance) -> F64 { 1.0 / as_fraction(passing) }

// The fractions of the bag that were ground once, twice and so on. The last is `most` or more.
pub fn spread(passing: Chance, most: Size) -> List<F64> {
  leaves = as_fraction(passing)
  List.filled_by(most, earlier => {
    still_there = (1.0 - leaves).powi(earlier)
    if earlier == most - 1 { still_there } else { still_there * leaves }
  })
}

// The fraction of the feed's aroma that reaches the bag.
pub fn aroma_kept(passing: Chance, loss: Percent) -> F64 {
  leaves = as_fraction(passing)
  kept = 1.0 - F64(as_share(loss)) / F64(whole)
  leaves * kept / (1.0 - (1.0 - leaves) * kept)
}
