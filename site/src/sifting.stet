// What a screen does with the grinder's output in one pass.
import ./curve { Curve, Point }
import ./units { Microns, Share, largest, smallest, whole }

part proofs/sifting

pub const certain = whole * whole

// A share of the powder times its chance of passing. It's never rounded.
pub type Chance = Int where 0 <= it <= certain

pub data Sifting {
  // How much of the grinder's output goes through the screen.
  passing: Chance,
  // The size curve of what goes through, if anything does.
  bag: Curve?,
}

// How much of the grinder's output is finer than a size, and goes through.
data Tally { size: Microns, passed: Chance }

// The model that `sift` is held to. Of what's ground in each micrometer of size, the screen returns
// the average of its chances at the two ends. The total up to a size is doubled, to keep it whole.
spec fn twice_returned(finer: Curve, held: Curve, size: Microns) -> Int {
  if size == smallest { return 2 * finer.at(size) * held.at(size) }
  ground = finer.at(size) - finer.at(size - 1)
  twice_returned(finer, held, size - 1) + ground * (held.at(size - 1) + held.at(size))
}

// All that the screen returns. A curve is level beyond its ends, so powder that's over the largest
// size has that size's chance.
spec fn all_returned(finer: Curve, held: Curve) -> Int {
  twice_returned(finer, held, largest) / 2 + (whole - finer.at(largest)) * held.at(largest)
}

// Up to this size, wherever the grinder has made any powder, the screen is sure to hold it back.
spec fn holds_all(finer: Curve, held: Curve, top: Microns) -> Bool {
  every size in smallest..=top {
    finer.at(size) == 0 or held.at(max(size - 1, smallest)) == whole
  }
}

// Under a size, what's bagged and what's returned make up what was ground, to within `slack`.
spec fn adds_up(finer: Curve, held: Curve, size: Microns, bagged: Int, slack: Share) -> Bool {
  returned = twice_returned(finer, held, size) / 2
  (bagged + returned - finer.at(size) * whole).abs() <= slack * whole
}

pub fn sift(finer: Curve, held: Curve) -> Sifting {
  claim (result.passing == 0) == (holds_all(finer, held, largest) and held.at(largest) == whole)

  // All that's ground passes unless the screen holds it back, to within 0.004% of it.
  claim (result.passing + all_returned(finer, held) - certain).abs() <= 4 * whole

  // At each size, the bag and the return add up to what was ground, to within 0.02% of it all.
  claim if result.bag is some(bag) {
    every size: Microns {
      adds_up(finer, held, size, bag.at(size) * result.passing / whole, 20)
    }
  }

  claim (result.bag is none) == (result.passing == 0)

  // The bag has powder over the largest size just if the grinder makes some, and some can pass.
  claim if result.bag is some(bag) {
    (bag.at(largest) < whole) == (finer.at(largest) < whole and held.at(largest) < whole)
  }

  tallies = tally_bands(finer, held)
  oversize = whole - finer.at(largest)
  passing = tallies[tallies.size - 1].passed + oversize * (whole - held.at(largest))
  proof passing_adds_up(finer, held, tallies[tallies.size - 1])
  if passing == 0 { return Sifting { passing, bag: none } }

  points = tallies.map(tally => Point { size: tally.size, share: tally.passed * whole / passing })
  bag = Curve(points)
  prove every size: Microns {
    adds_up(finer, held, size, bag.at(size) * passing / whole, 20)
  } by {
    bag_adds_up(finer, held, tallies, bag, passing, size)
  }

  Sifting { passing, bag }
}

// Cuts the sizes into bands in which both curves are straight, and adds up what passes in each.
fn tally_bands(finer: Curve, held: Curve) -> List<Tally> {
  claim result.size >= 1 and result[0].size == smallest and result[result.size - 1].size == largest
  claim result[result.size - 1].passed <= finer.at(largest) * whole
  claim every tally in result { is_near(finer, held, tally) }
  claim every at in 1..result.size { follows(finer, held, result[at - 1], result[at]) }
  claim (result[result.size - 1].passed == 0) == holds_all(finer, held, largest)
  claim every later in 0..result.size {
    every earlier in 0..later {
      result[earlier].size < result[later].size and result[earlier].passed <= result[later].passed
    }
  }

  var low = edge_at(finer, held, smallest)
  var passed = low.finer * (whole - low.held)
  var tallies: List<Tally> = [Tally { size: low.size, passed }]
  while low.size < largest {
    // No more can have passed than the grinder makes below this size.
    invariant 0 <= passed <= low.finer * whole
    invariant tallies[tallies.size - 1] == Tally { size: low.size, passed }

    // The rounding so far stays within its bound, however many bands there are.
    invariant every tally in tallies { is_near(finer, held, tally) }

    high = next_edge(finer, held, low)
    proof curve.never_falls(finer, low.size, high.size)
    chance = whole - (low.held + high.held) / 2
    passed += (high.finer - low.finer) * chance
    next = Tally { size: high.size, passed }
    proof stays_near(finer, held, tallies[tallies.size - 1], next)
    proof is_exact_about_nothing(finer, held, tallies[tallies.size - 1], next)
    tallies.push(next)
    low = high
  }

  tallies
}

// Where one band ends and the next begins, with the share of each curve there.
data Edge { size: Microns, finer: Share, held: Share }

fn edge_at(finer: Curve, held: Curve, size: Microns) -> Edge {
  Edge { size, finer: finer.at(size), held: held.at(size) }
}

// The bag's curve is straight across a band, though more gets through at the band's fine end. The
// bend that this leaves out grows with the rise of both curves, so their product is limited.
const most_bend = 20 * whole

fn bend(low: Edge, high: Edge) -> Int { (high.finer - low.finer) * (high.held - low.held) }

// A band ends at the next point of either curve, or sooner where both are steep.
fn next_edge(finer: Curve, held: Curve, low: Edge) -> Edge {
  proved require low.size < largest and low == edge_at(finer, held, low.size)
  claim is_band(finer, held, low.size, result.size) and result == edge_at(finer, held, result.size)

  var high = edge_at(finer, held, min(finer.size_after(low.size), held.size_after(low.size)))
  while high.size > low.size + 1 and bend(low, high) > most_bend {
    high = edge_at(finer, held, (low.size + high.size) / 2)
  }

  high
}
