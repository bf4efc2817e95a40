// Why sifting a band at a time agrees with sifting a micrometer at a time.
part of sifting

spec fn is_band(finer: Curve, held: Curve, low: Microns, high: Microns) -> Bool {
  low < high
    and finer.is_straight(low, high)
    and held.is_straight(low, high)
    and (high == low + 1
      or (finer.at(high) - finer.at(low)) * (held.at(high) - held.at(low)) <= most_bend)
}

// Rounding costs each band a little for each of its two rises, so it can't build up without limit.
spec fn is_near(finer: Curve, held: Curve, tally: Tally) -> Bool {
  opaque
  (ground, size) = (finer.at(tally.size), tally.size)
  (2 * tally.passed + twice_returned(finer, held, size) - 2 * ground * whole).abs()
    <= 4 * ground + 3 * held.at(size)
}

spec fn follows(finer: Curve, held: Curve, low: Tally, high: Tally) -> Bool {
  opaque
  chance = whole - (held.at(low.size) + held.at(high.size)) / 2
  is_band(finer, held, low.size, high.size)
    and high.passed == low.passed + (finer.at(high.size) - finer.at(low.size)) * chance
}

// How far the return up to a size is from the trapezoid that starts at `low`.
spec fn excess(finer: Curve, held: Curve, low: Microns, size: Microns) -> Int {
  twice_returned(finer, held, size)
    - twice_returned(finer, held, low)
    - (finer.at(size) - finer.at(low)) * (held.at(low) + held.at(size))
}

// How far rounding has put the two curves out of step with each other at a size.
spec fn skew(finer: Curve, held: Curve, low: Microns, size: Microns, high: Microns) -> Int {
  (finer.at(size) - finer.at(low)) * (held.at(high) - held.at(low))
    - (held.at(size) - held.at(low)) * (finer.at(high) - finer.at(low))
}

spec fn both_rises(finer: Curve, held: Curve, low: Microns, high: Microns) -> Int {
  finer.at(high) - finer.at(low) + held.at(high) - held.at(low)
}

proof fn skew_is_small(finer: Curve, held: Curve, low: Microns, size: Microns, high: Microns) {
  require is_band(finer, held, low, high) and low <= size <= high
  claim skew(finer, held, low, size, high).abs() <= both_rises(finer, held, low, high)

  curve.follows_its_chord(finer, low, size, high)
  curve.follows_its_chord(held, low, size, high)
  curve.never_falls(finer, low, high)
  curve.never_falls(held, low, high)
  chords_agree(
    high - low,
    size - low,
    finer.at(size) - finer.at(low),
    finer.at(high) - finer.at(low),
    held.at(size) - held.at(low),
    held.at(high) - held.at(low),
  )
}

proof fn chords_agree(width: Int, gone: Int, a: Int, a_rise: Int, b: Int, b_rise: Int) {
  require width > 0 and a_rise >= 0 and b_rise >= 0
  require (a * width - a_rise * gone).abs() <= width and (b * width - b_rise * gone).abs() <= width
  claim (a * b_rise - b * a_rise).abs() <= a_rise + b_rise

  prove -width * b_rise <= (a * width - a_rise * gone) * b_rise <= width * b_rise
  prove -width * a_rise <= (b * width - b_rise * gone) * a_rise <= width * a_rise
  prove -width * (a_rise + b_rise) <= width * (a * b_rise - b * a_rise) <= width * (a_rise + b_rise)
}

// This is the shoelace formula: the excess is the area between the rounded curves and their chord.
proof fn excess_follows_skew(
  finer: Curve,
  held: Curve,
  low: Microns,
  size: Microns,
  high: Microns,
) {
  require is_band(finer, held, low, high) and low <= size <= high

  spec (risen, rise) = (finer.at(size) - finer.at(low), finer.at(high) - finer.at(low))
  claim (rise * excess(finer, held, low, size) - risen * skew(finer, held, low, size, high)).abs()
    <= 2 * risen * both_rises(finer, held, low, high)
  claim if risen == 0 { excess(finer, held, low, size) == 0 }

  decreases size - low

  if size == low { return }
  before = size - 1
  excess_follows_skew(finer, held, low, before, high)
  skew_is_small(finer, held, low, before, high)
  skew_is_small(finer, held, low, size, high)
  curve.never_falls(finer, low, before)
  curve.never_falls(finer, before, size)
  step = finer.at(size) - finer.at(before)
  (last_skew, this_skew) =
    (skew(finer, held, low, before, high), skew(finer, held, low, size, high))
  prove twice_returned(finer, held, size)
    == twice_returned(finer, held, before) + step * (held.at(before) + held.at(size))
  prove rise * excess(finer, held, low, size) - risen * this_skew
    == rise * excess(finer, held, low, before)
      - (risen - step) * last_skew
      - step * (last_skew + this_skew)
  prove (step * (last_skew + this_skew)).abs() <= 2 * step * both_rises(finer, held, low, high)
}

proof fn excess_is_small(finer: Curve, held: Curve, low: Microns, size: Microns, high: Microns) {
  require is_band(finer, held, low, high) and low <= size <= high
  claim excess(finer, held, low, size).abs() <= 3 * both_rises(finer, held, low, high)

  excess_follows_skew(finer, held, low, size, high)
  skew_is_small(finer, held, low, size, high)
  curve.never_falls(finer, low, size)
  curve.never_falls(finer, size, high)
  (risen, rise) = (finer.at(size) - finer.at(low), finer.at(high) - finer.at(low))
  rises = both_rises(finer, held, low, high)
  prove (risen * skew(finer, held, low, size, high)).abs() <= risen * rises
  prove risen * rises <= rise * rises
  prove (rise * excess(finer, held, low, size)).abs() <= rise * 3 * rises
}

proof fn stays_near(finer: Curve, held: Curve, low: Tally, high: Tally) {
  require is_near(finer, held, low) and follows(finer, held, low, high)
  claim is_near(finer, held, high)

  excess_is_small(finer, held, low.size, high.size, high.size)
  curve.never_falls(finer, low.size, high.size)
  (rise, sum) = (finer.at(high.size) - finer.at(low.size), held.at(low.size) + held.at(high.size))
  prove 0 <= rise * sum - 2 * rise * (sum / 2) <= rise
}

// The sums in a band are zero only where the screen holds back all that's ground there.
proof fn is_exact_about_nothing(finer: Curve, held: Curve, low: Tally, high: Tally) {
  require follows(finer, held, low, high)
  require (low.passed == 0) == holds_all(finer, held, low.size)
  claim (high.passed == 0) == holds_all(finer, held, high.size)

  curve.fills_only_at_a_point(held, low.size, high.size - 1)
  curve.never_falls(held, max(low.size - 1, smallest), low.size)
  curve.never_falls(held, low.size, high.size)
  prove every size in low.size + 1..=high.size {
    finer.at(low.size) <= finer.at(size) <= finer.at(high.size)
      and held.at(low.size) <= held.at(size - 1)
  } by {
    curve.never_falls(finer, low.size, size)
    curve.never_falls(finer, size, high.size)
    curve.never_falls(held, low.size, size - 1)
  }

  prove (high.passed == low.passed)
    == (finer.at(high.size) == finer.at(low.size) or held.at(low.size) == whole)
  prove high.passed >= low.passed
}
