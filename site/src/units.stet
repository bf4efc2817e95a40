// The rules count in whole numbers, so that their sums are exact and can be proved.

pub const smallest = 10
pub const largest = 5000

// The size of a particle or of an opening, in micrometers.
pub type Microns = Int where smallest <= it <= largest

pub const one_percent = 1000
pub const whole = 100 * one_percent

// A part of some powder's weight, or a chance, in thousandths of a percent.
pub type Share = Int where 0 <= it <= whole

pub type Tenths = Decimal(1)

// A share as the miller types it.
pub type Percent = Tenths where 0.0 <= it <= 100.0

pub fn as_percent(share: Share) -> Percent {
  Percent.units((share * 10 + one_percent / 2) / one_percent)
}

pub fn as_share(percent: Percent) -> Share { percent.units * one_percent / 10 }

// A weight per hour that the miller sets, in kilograms.
pub type Rate = Tenths where 0.1 <= it <= 50_000.0

// The same in grams, in which the loop is balanced.
pub type Grams = Int where 1 <= it <= 50_000_000

pub fn in_grams(rate: Rate) -> Grams { rate.units * 100 }

pub fn as_rate(grams: Grams) -> Rate {
  require grams >= 100

  Rate.units(grams / 100)
}
