// The loop once it has settled. Fresh feed and returned powder go into the grinder together, and
// the screen splits what comes out between the bag and the return.
import ./sifting { Chance, certain }
import ./units { Grams }

// Each of these is in grams per hour.
pub type Flows {
  pub readonly fed: Int,
  pub readonly ground: Int,
  pub readonly returned: Int,
  pub readonly bagged: Int,
}
  // The weight leaving equals the weight fed.
  claim @bagged == @fed
  // Nothing is lost or made at the grinder, or at the screen.
  claim @ground == @fed + @returned and @ground == @bagged + @returned
  claim @fed > 0 and @returned >= 0

// The grinder's load builds up until the part of it that passes the screen matches the feed.
pub fn balance(fed: Grams, passing: Chance) -> Flows {
  require passing > 0
  claim result.fed == fed

  // The load is the exact answer, rounded up to a gram.
  claim (result.ground - 1) * passing < fed * certain <= result.ground * passing

  ground = (fed * certain).ceil_div(passing)
  bagged = ground * passing / certain
  Flows { fed, ground, returned: ground - bagged, bagged }
}

// The grams per hour that reach the bag when the grinder is full.
pub fn top_output(capacity: Grams, passing: Chance) -> Int { capacity * passing / certain }

pub proof fn top_output_is_the_limit(fed: Grams, capacity: Grams, passing: Chance) {
  require passing > 0
  claim (balance(fed, passing).ground <= capacity) == (fed <= top_output(capacity, passing))
}
