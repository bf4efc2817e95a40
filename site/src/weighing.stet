// What a sieve caught, from its weight when empty and its weight after shaking.
import ./sieve_test { Milligrams }

// Weights are subtracted in whole nanograms, which is exact, and only the difference is rounded.
pub type Nanograms = Int where 0 <= it <= 1_000_000_000_000_000

pub fn nearest(amount: F64) -> Int { amount.round().to_int_clamped() }

pub fn in_nanograms(grams: F64) -> Nanograms? { Nanograms.of(nearest(grams * 1e9)) }

pub fn in_milligrams(grams: F64) -> Milligrams? { Milligrams.of(nearest(grams * 1000.0)) }

pub fn caught_by(empty: Nanograms, full: Nanograms) -> Milligrams? {
  claim (result is none) == (full < empty)
  claim if result is some(caught) { -500_000 <= caught * 1_000_000 - (full - empty) <= 500_000 }

  // No powder is made up for a sieve that weighs the same as it did.
  claim if full == empty { result == 0 }

  if full < empty { return none }

  // Going by grams makes half a milligram round as it would if the difference had been pasted.
  in_milligrams(F64(full - empty) / 1e9)
}

// The total at the foot of a sheet, in milligrams. No stack comes near either end.
pub type Total = Int where -1_000_000_000_000_000 <= it <= 1_000_000_000_000_000

pub fn in_total(grams: F64) -> Total? { Total.of(nearest(grams * 1000.0)) }

// A little powder is always lost, so what was caught may differ by up to 2% of the total.
pub fn bears_out(total: Total, caught: Int) -> Bool {
  require caught > 0
  claim result == (98 * total <= 100 * caught <= 102 * total)

  // A right total is never refused, and one that shows a thirtieth of the sample missing always is.
  claim if caught == total { result }
  claim if 30 * (total - caught) >= total { not result }

  total > 0 and (caught - total).abs() <= total / 50
}
