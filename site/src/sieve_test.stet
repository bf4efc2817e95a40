// A sample of the grinder's output, shaken through a stack of test sieves and weighed.
import json { Json }
import ./curve { Curve, Point }
import ./units { Share, largest, whole }

pub const smallest_opening = 20

pub type Opening = Int where smallest_opening <= it <= 4750

pub type Milligrams = Int where 0 <= it <= 1_000_000_000

pub data Sieve { key opening: Opening, caught: Milligrams }
pub Sieve is Json

// The sieves are in order from the pan upward.
pub type SieveTest { pub readonly pan: Milligrams, pub readonly sieves: List<Sieve> }
  claim @sieves.size >= 1 and are_in_order(@sieves)
  claim @pan + @sieves.sum(sieve => sieve.caught) > 0

pub SieveTest is Json

fn are_in_order(sieves: [Sieve]) -> Bool {
  for at in 1..sieves.size {
    if sieves[at - 1].opening >= sieves[at].opening { return false }
  }

  true
}

// This is none if there are no sieves, if two are alike, or if nothing was caught.
pub fn stacked(pan: Milligrams, take sieves: List<Sieve>) -> SieveTest? {
  claim if result is some(stack) {
    stack.pan == pan and is_permutation(stack.sieves, old sieves)
  }

  if sieves.is_empty() or pan + sieves.sum(sieve => sieve.caught) == 0 { return none }
  sieves.sort_by(sieve => sieve.opening)
  if are_in_order(sieves) { SieveTest { pan, sieves } } else { none }
}

pub fn SieveTest.total(self) -> Int { @pan + @sieves.sum(sieve => sieve.caught) }

pub fn SieveTest.finest(self) -> Opening { @sieves[0].opening }

pub fn SieveTest.share_of(self, weight: Int) -> Share {
  require 0 <= weight <= @total()

  weight * whole / @total()
}

// A point for each sieve, with the share of the sample that went through it.
pub fn SieveTest.measured(self) -> Curve {
  spec sample = @pan + @sieves.sum(s => s.caught)
  claim result.points.size == @sieves.size
  claim every at in 0..@sieves.size {
    result.points[at].size == @sieves[at].opening
      and result.points[at].share == (@pan + @sieves[..at].sum(s => s.caught)) * whole / sample
  }

  var points = List<Point>(), below: Int = @pan
  for sieve in @sieves {
    points.push(Point { size: sieve.opening, share: @share_of(below) })
    below += sieve.caught
  }

  Curve(points)
}

// The test can't say how coarse the top sieve's catch is, so this guesses up to twice its opening.
pub fn SieveTest.grind(self) -> Curve {
  claim never panics
  claim result.points[..@sieves.size] == @measured().points
  claim result.at(largest) == whole

  var points = @measured().points
  top = points[points.size - 1]
  if top.share < whole {
    points.push(Point { size: min(top.size * 2, largest), share: whole })
  }

  Curve(points)
}
