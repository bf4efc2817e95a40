// What a screen does with the grinder's output in one pass.
import ./curve { Curve, Point }
import ./units { Microns, Share, largest, smallest, whole }

pub const certain = whole * whole

// A share of the powder times its chance of passing. It's never rounded.
pub type Chance = Int where 0 <= it <= certain

pub data Sifting {
  // How much of the grinder's output goes through the screen.
  passing: Chance,
  // The size curve of what goes through, if anything does.
  bag: Curve?,
}

// How much of the grinder's output is finer than a size, and goes through.
data Tally { size: Microns, passed: Chance }

pub fn sift(finer: Curve, held: Curve) -> Sifting {
  claim (result.bag is none) == (result.passing == 0)
  claim if result.bag is some(bag) { bag.at(largest) == whole }

  tallies = tally_bands(finer, held)
  passing = tallies[tallies.size - 1].passed
  if passing == 0 { return Sifting { passing, bag: none } }

  points = tallies.map(tally => Point { size: tally.size, share: tally.passed * whole / passing })
  Sifting { passing, bag: Curve(points) }
}

// Cuts the sizes into bands in which both curves are straight, and adds up what passes in each.
fn tally_bands(finer: Curve, held: Curve) -> List<Tally> {
  claim result.size >= 1
  claim every later in 0..result.size {
    every earlier in 0..later {
      result[earlier].size < result[later].size and result[earlier].passed <= result[later].passed
    }
  }

  var low = edge_at(finer, held, smallest)
  var passed = low.finer * (whole - low.held)
  var tallies: List<Tally> = [Tally { size: low.size, passed }]
  while low.size < largest {
    invariant low == edge_at(finer, held, low.size)

    // No more can have passed than the grinder makes below this size.
    invariant 0 <= passed <= low.finer * whole
    invariant every tally in tallies { tally.size <= low.size and tally.passed <= passed }

    high = next_edge(finer, held, low)
    chance = whole - (low.held + high.held) / 2
    passed += (high.finer - low.finer) * chance
    tallies.push(Tally { size: high.size, passed })
    low = high
  }

  tallies
}

// Where one band ends and the next begins, with the share of each curve there.
data Edge { size: Microns, finer: Share, held: Share }

fn edge_at(finer: Curve, held: Curve, size: Microns) -> Edge {
  Edge { size, finer: finer.at(size), held: held.at(size) }
}

// The bag's curve is straight across a band, though more gets through at the band's fine end. The
// bend that this leaves out grows with the rise of both curves, and this is the most that's
// allowed.
const most_bend = 20 * whole

fn bend(low: Edge, high: Edge) -> Int { (high.finer - low.finer) * (high.held - low.held) }

// A band ends at the next point of either curve, or sooner where both are steep.
fn next_edge(finer: Curve, held: Curve, low: Edge) -> Edge {
  require low.size < largest
  claim result.size > low.size and result == edge_at(finer, held, result.size)

  var high = edge_at(finer, held, min(finer.size_after(low.size), held.size_after(low.size)))
  while high.size > low.size + 1 and bend(low, high) > most_bend {
    high = edge_at(finer, held, (low.size + high.size) / 2)
  }

  high
}
