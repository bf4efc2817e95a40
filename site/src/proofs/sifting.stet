// Why sifting a band at a time agrees with sifting a micrometer at a time.
part of sifting

spec fn is_band(finer: Curve, held: Curve, low: Microns, high: Microns) -> Bool {
  low < high
    and finer.is_straight(low, high)
    and held.is_straight(low, high)
    and (high == low + 1
      or (finer.at(high) - finer.at(low)) * (held.at(high) - held.at(low)) <= most_bend)
}

// Rounding costs each band a little for each of its two rises, so it can't build up without limit.
spec fn is_near(finer: Curve, held: Curve, tally: Tally) -> Bool {
  opaque
  (ground, size) = (finer.at(tally.size), tally.size)
  (2 * tally.passed + twice_returned(finer, held, size) - 2 * ground * whole).abs()
    <= 4 * ground + 3 * held.at(size)
}

spec fn follows(finer: Curve, held: Curve, low: Tally, high: Tally) -> Bool {
  opaque
  chance = whole - (held.at(low.size) + held.at(high.size)) / 2
  is_band(finer, held, low.size, high.size)
    and high.passed == low.passed + (finer.at(high.size) - finer.at(low.size)) * chance
}

// How far the return up to a size is from the trapezoid that starts at `low`.
spec fn excess(finer: Curve, held: Curve, low: Microns, size: Microns) -> Int {
  twice_returned(finer, held, size)
    - twice_returned(finer, held, low)
    - (finer.at(size) - finer.at(low)) * (held.at(low) + held.at(size))
}

// How far rounding has put the two curves out of step with each other at a size.
spec fn skew(finer: Curve, held: Curve, low: Microns, size: Microns, high: Microns) -> Int {
  (finer.at(size) - finer.at(low)) * (held.at(high) - held.at(low))
    - (held.at(size) - held.at(low)) * (finer.at(high) - finer.at(low))
}

spec fn both_rises(finer: Curve, held: Curve, low: Microns, high: Microns) -> Int {
  finer.at(high) - finer.at(low) + held.at(high) - held.at(low)
}

proof fn skew_is_small(finer: Curve, held: Curve, low: Microns, size: Microns, high: Microns) {
  require is_band(finer, held, low, high) and low <= size <= high
  claim skew(finer, held, low, size, high).abs() <= both_rises(finer, held, low, high)

  // Each curve is within rounding of its chord, and the two chords are in step.
  curve.follows_its_chord(finer, low, size, high)
  curve.follows_its_chord(held, low, size, high)
  chords_agree(
    high - low,
    size - low,
    finer.at(size) - finer.at(low),
    finer.at(high) - finer.at(low),
    held.at(size) - held.at(low),
    held.at(high) - held.at(low),
  )
}

proof fn chords_agree(width: Int, gone: Int, a: Int, a_rise: Int, b: Int, b_rise: Int) {
  require width > 0 and a_rise >= 0 and b_rise >= 0
  require (a * width - a_rise * gone).abs() <= width and (b * width - b_rise * gone).abs() <= width
  claim (a * b_rise - b * a_rise).abs() <= a_rise + b_rise

  prove -width * b_rise <= (a * width - a_rise * gone) * b_rise <= width * b_rise
}

// This is the shoelace formula: the excess is the area between the rounded curves and their chord.
proof fn excess_follows_skew(
  finer: Curve,
  held: Curve,
  low: Microns,
  size: Microns,
  high: Microns,
) {
  require is_band(finer, held, low, high) and low <= size <= high

  spec (risen, rise) = (finer.at(size) - finer.at(low), finer.at(high) - finer.at(low))
  claim (rise * excess(finer, held, low, size) - risen * skew(finer, held, low, size, high)).abs()
    <= 2 * risen * both_rises(finer, held, low, high)
  claim if risen == 0 { excess(finer, held, low, size) == 0 }

  decreases size - low

  if size == low { return }
  before = size - 1
  excess_follows_skew(finer, held, low, before, high)
  skew_is_small(finer, held, low, before, high)
  skew_is_small(finer, held, low, size, high)
  curve.never_falls(finer, low, before)
  curve.never_falls(finer, before, size)
  step = finer.at(size) - finer.at(before)
  (last_skew, this_skew) =
    (skew(finer, held, low, before, high), skew(finer, held, low, size, high))
  prove twice_returned(finer, held, size)
    == twice_returned(finer, held, before) + step * (held.at(before) + held.at(size))
  prove rise * excess(finer, held, low, size) - risen * this_skew
    == rise * excess(finer, held, low, before)
      - (risen - step) * last_skew
      - step * (last_skew + this_skew)
}

proof fn excess_is_small(finer: Curve, held: Curve, low: Microns, size: Microns, high: Microns) {
  require is_band(finer, held, low, high) and low <= size <= high
  claim excess(finer, held, low, size).abs() <= 3 * both_rises(finer, held, low, high)

  excess_follows_skew(finer, held, low, size, high)
  skew_is_small(finer, held, low, size, high)
  curve.never_falls(finer, low, size)
  curve.never_falls(finer, size, high)
  (risen, rise) = (finer.at(size) - finer.at(low), finer.at(high) - finer.at(low))
  rises = both_rises(finer, held, low, high)
  prove (risen * skew(finer, held, low, size, high)).abs() <= risen * rises
}

proof fn stays_near(finer: Curve, held: Curve, low: Tally, high: Tally) {
  require is_near(finer, held, low) and follows(finer, held, low, high)
  claim is_near(finer, held, high)

  excess_is_small(finer, held, low.size, high.size, high.size)
  curve.never_falls(finer, low.size, high.size)
  (rise, sum) = (finer.at(high.size) - finer.at(low.size), held.at(low.size) + held.at(high.size))
  prove 0 <= rise * sum - 2 * rise * (sum / 2) <= rise
}

proof fn passing_adds_up(finer: Curve, held: Curve, last: Tally) {
  require last.size == largest and is_near(finer, held, last)
  claim adds_up(finer, held, largest, last.passed, 4)
}

// The sums in a band are zero only where the screen holds back all that's ground there.
proof fn is_exact_about_nothing(finer: Curve, held: Curve, low: Tally, high: Tally) {
  require follows(finer, held, low, high)
  require (low.passed == 0) == holds_all(finer, held, low.size)
  claim (high.passed == 0) == holds_all(finer, held, high.size)

  curve.fills_only_at_a_point(held, low.size, high.size - 1)
  curve.never_falls(held, max(low.size - 1, smallest), low.size)
  curve.never_falls(held, low.size, high.size)
  prove every size in low.size + 1..=high.size {
    finer.at(low.size) <= finer.at(size) <= finer.at(high.size)
      and held.at(low.size) <= held.at(size - 1)
  } by {
    // The grinder's share at this size is between those at the band's ends.
    curve.never_falls(finer, low.size, size)
    curve.never_falls(finer, size, high.size)
  }

  // A band adds nothing only if nothing is ground in it, or the screen is shut from its start.
  prove (high.passed == low.passed)
    == (finer.at(high.size) == finer.at(low.size) or held.at(low.size) == whole)
}

spec fn is_scaled_from(bag: Curve, tallies: [Tally], passing: Chance) -> Bool {
  passing > 0 and bag.points.size == tallies.size and every at, tally in tallies {
    bag.points[at].size == tally.size and bag.points[at].share == tally.passed * whole / passing
  }
}

// In 0.001%s of what's ground, the tallies' rounding costs 3.5, the bag's line 3, and the bend 10.
proof fn bag_adds_up(
  finer: Curve,
  held: Curve,
  tallies: [Tally],
  bag: Curve,
  passing: Chance,
  size: Microns,
) {
  require is_scaled_from(bag, tallies, passing)
  require tallies[0].size == smallest and tallies[tallies.size - 1].size == largest
  require every tally in tallies { is_near(finer, held, tally) }
  require every at in 1..tallies.size { follows(finer, held, tallies[at - 1], tallies[at]) }
  claim adds_up(finer, held, size, bag.at(size) * passing / whole, 20)

  next = bag.count_up_to(size)
  if next == tallies.size { return }

  (low, high) = (tallies[next - 1], tallies[next])
  prove low.size <= size < high.size
  prove follows(finer, held, low, high)
  (width, gone) = (high.size - low.size, size - low.size)
  (risen, rise) = (finer.at(size) - finer.at(low.size), finer.at(high.size) - finer.at(low.size))
  chance = whole - (held.at(low.size) + held.at(high.size)) / 2
  (start, end) = (low.passed * whole / passing, high.passed * whole / passing)
  curve.never_falls(finer, low.size, high.size)
  curve.follows_its_chord(finer, low.size, size, high.size)
  prove start <= end and bag.at(size) == start + (end - start) * gone / width
  scales_back(low.passed, high.passed, passing, gone, width, bag.at(size))
  follows_the_grind(low.passed, chance, risen, rise, gone, width, bag.at(size) * passing)
  return_in_band(finer, held, low, high, size)
}

// A share on the bag's line, times all that passes, is on the line between the two tallies.
proof fn scales_back(low: Int, high: Int, passing: Chance, gone: Int, width: Int, share: Int) {
  require passing > 0 and 0 <= low <= high and 0 <= gone < width

  spec (start, end) = (low * whole / passing, high * whole / passing)

  require start <= end and share == start + (end - start) * gone / width

  claim 0
    <= whole * (low * width + (high - low) * gone) - share * passing * width
    <= 2 * certain * width

  (at_start, at_end) = (low * whole - start * passing, high * whole - end * passing)
  between = (end - start) * gone - (share - start) * width
  prove 0 <= at_start < passing and 0 <= at_end < passing and 0 <= between < width

  // All that's missing is what was rounded away at the two ends, and between them.
  prove whole * (low * width + (high - low) * gone) - share * passing * width
    == at_start * (width - gone) + at_end * gone + between * passing
  prove 0 <= at_start * (width - gone) <= certain * (width - gone)
  prove 0 <= at_end * gone <= certain * gone
  prove 0 <= between * passing <= width * certain
}

// That line rises as the grinder's curve does, times the band's chance.
proof fn follows_the_grind(
  low: Int,
  chance: Share,
  risen: Int,
  rise: Int,
  gone: Int,
  width: Int,
  scaled: Int,
) {
  require width > 0 and (risen * width - rise * gone).abs() <= width
  require 0 <= whole * (low * width + rise * chance * gone) - scaled * width <= 2 * certain * width
  claim (scaled - whole * (low + risen * chance)).abs() <= 3 * certain
}

// Part of the way through a band, its one chance misses the model by the rounding and half the
// bend.
proof fn return_in_band(finer: Curve, held: Curve, low: Tally, high: Tally, size: Microns) {
  require is_near(finer, held, low) and follows(finer, held, low, high)
  require low.size <= size < high.size

  spec risen = finer.at(size) - finer.at(low.size)
  spec chance = whole - (held.at(low.size) + held.at(high.size)) / 2
  claim (
    2 * (low.passed + risen * chance)
      + twice_returned(finer, held, size)
      - 2 * finer.at(size) * whole
  ).abs() <= 7 * whole + most_bend

  excess_is_small(finer, held, low.size, size, high.size)
  curve.never_falls(finer, low.size, size)
  curve.never_falls(finer, size, high.size)
  curve.never_falls(held, low.size, size)
  curve.never_falls(held, size, high.size)
  sum = held.at(low.size) + held.at(high.size)
  prove 0 <= risen * sum - 2 * risen * (sum / 2) <= risen
  if size > low.size {
    prove 0
      <= risen * (held.at(high.size) - held.at(size))
      <= risen * (held.at(high.size) - held.at(low.size))
    prove risen * (held.at(high.size) - held.at(low.size)) <= most_bend
  }
}
