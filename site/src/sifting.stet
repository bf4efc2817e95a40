// What a screen does with the grinder's output in one pass.
import ./curve { Curve, Point }
import ./units { Microns, Share, largest, smallest, whole }

pub const certain = whole * whole

// A share of the powder times its chance of passing. It's never rounded.
pub type Chance = Int where 0 <= it <= certain

pub data Sifting {
  // How much of the grinder's output goes through the screen.
  passing: Chance,
  // The size curve of what goes through, if anything does.
  bag: Curve?,
}

// How much of the grinder's output is finer than a size, and goes through.
data Tally { size: Microns, passed: Chance }

pub fn sift(finer: Curve, held: Curve) -> Sifting {
  claim (result.bag is none) == (result.passing == 0)
  claim if result.bag is some(bag) { bag.at(largest) == whole }

  tallies = tally_bands(finer, held)
  passing = tallies[tallies.size - 1].passed
  if passing == 0 { return Sifting { passing, bag: none } }

  points = tallies.map(tally => Point { size: tally.size, share: tally.passed * whole / passing })
  Sifting { passing, bag: Curve(points) }
}

// Cuts the sizes into bands at every point of both curves, and adds up what passes in each.
fn tally_bands(finer: Curve, held: Curve) -> List<Tally> {
  claim result.size >= 1
  claim every later in 0..result.size {
    every earlier in 0..later {
      result[earlier].size < result[later].size and result[earlier].passed <= result[later].passed
    }
  }

  var low: Microns = smallest
  var passed = finer.at(low) * (whole - held.at(low))
  var tallies: List<Tally> = [Tally { size: low, passed }]
  while low < largest {
    // No more can have passed than the grinder makes below this size.
    invariant 0 <= passed <= finer.at(low) * whole
    invariant every tally in tallies { tally.size <= low and tally.passed <= passed }

    high = min(finer.size_after(low), held.size_after(low))
    share = finer.share_between(low, high)
    chance = whole - (held.at(low) + held.at(high)) / 2
    passed += share * chance
    tallies.push(Tally { size: high, passed })
    low = high
  }

  tallies
}
