// The made-up turmeric mill that the page opens with.
import ./job { Job }
import ./mill { Mill }
import ./screen { Rack, woven_wire }
import ./setting { Settings }
import ./sieve_test { Sieve, stacked }

pub fn example_mill() -> Mill {
  grams_caught = [
    (850, 2), (600, 8), (425, 18), (300, 26), (212, 34), (150, 34), (90, 38), (45, 26),
  ]
  sieves = grams_caught.map(((opening, grams)) => Sieve { opening, caught: grams * 1000 })
  sieve_test = stacked(14_000, sieves) else panic("the example's sieves all differ")

  var rack = Rack()
  for (mesh, opening) in [(30, 600), (40, 425), (50, 300), (60, 250), (80, 180)] {
    _ = rack.add("{mesh} mesh", woven_wire(opening))
  }

  Mill {
    settings: Settings(sieve_test, sieve_test.grind(), 180.0, 6.0),
    rack,
    job: Job { feed: 100.0, target_share: 90.0, target_size: 300, dust_size: 45 },
  }
}
