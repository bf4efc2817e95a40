// What a sieve caught, from its weight when empty and its weight after shaking.
import ./sieve_test { Milligrams }

// Weights are subtracted in whole nanograms, which is exact, and only the difference is rounded.
pub type Nanograms = Int where 0 <= it <= 1_000_000_000_000_000

pub fn nearest(amount: F64) -> Int { amount.round().to_int_clamped() }

pub fn in_nanograms(grams: F64) -> Nanograms? { Nanograms.of(nearest(grams * 1e9)) }

pub fn in_milligrams(grams: F64) -> Milligrams? { Milligrams.of(nearest(grams * 1000.0)) }

pub fn caught_by(empty: Nanograms, full: Nanograms) -> Milligrams? {
  claim (result is none) == (full < empty)
  claim if result is some(caught) { -500_000 <= caught * 1_000_000 - (full - empty) <= 500_000 }

  // No powder is made up for a sieve that weighs the same as it did.
  claim if full == empty { result == 0 }

  if full < empty { return none }

  // Going by grams makes half a milligram round as it would if the difference had been pasted.
  in_milligrams(F64(full - empty) / 1e9)
}
