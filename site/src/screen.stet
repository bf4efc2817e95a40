// A production screen, which passes fine powder to the bag and returns the rest.
import json { Json }
import ./curve { Curve, Point }
import ./names { as_read }
import ./roster { Listed, free_id, is_taken, place_of, place_to_rename }
import ./units { one_percent, whole }

// Each screen's id picks its color, and more than this are hard to tell apart.
pub const max_screens = 8

pub type ScreenId = Int where 0 <= it < max_screens

// `held` is the chance that a particle is held back. The page shows the chance that it passes.
pub data Screen { key id: ScreenId, name: Text, held: Curve }
pub Screen is Json

pub Screen is Listed {
  fn listed_id(self) -> Int { @id }
  fn listed_name(self) -> Str { @name }
}

// A first guess for woven wire. Particles near the opening's size seldom find their way through,
// and a little of even the finest powder rides over on the coarse.
pub fn woven_wire(opening: Int) -> Curve {
  require 40 <= opening <= 5000
  claim never panics

  Curve([
    Point { size: opening * 3 / 10, share: 2 * one_percent },
    Point { size: opening * 6 / 10, share: 12 * one_percent },
    Point { size: opening * 8 / 10, share: 50 * one_percent },
    Point { size: opening, share: whole },
  ])
}

// The screens to compare. No two have the same id or the same name, so none can be listed twice.
pub type Rack { pub readonly screens: List<Screen> }
  // allow(slow-guard): There are only eight ids, so the test stops by the ninth screen.
  claim every later in 0..@screens.size {
    every earlier in 0..later {
      @screens[earlier].id != @screens[later].id and @screens[earlier].name != @screens[later].name
    }
  }

pub Rack is Json

pub fn Rack.new() -> Rack { Rack { screens: [] } }

pub fn Rack.is_full(self) -> Bool { @screens.size >= max_screens }

pub fn Rack.find(self, id: ScreenId) -> Screen? { @screens.first_where(screen => screen.id == id) }

// A name that's taken gets a number after it. This returns none if the rack is full.
pub fn Rack.add(edit self, name: Str, held: Curve) -> ScreenId? {
  claim (result is none) == every id in 0..max_screens { (old self).find(id) is not none }
  claim if result is none { identical(self, old self) }
  claim every screen in old @screens { @screens.has(screen) }
  claim if result is some(id) {
    @screens.size == old @screens.size + 1 and @find(id)?.held == held
  }

  id = try free_id(@screens, max_screens)
  var free_name: Text = name, number = 1
  while is_taken(@screens, free_name, id) {
    number += 1
    free_name = "{name} ({number})"
  }

  @screens.push(Screen { id, name: free_name, held })
  id
}

pub fn Rack.remove(edit self, id: ScreenId) {
  claim @find(id) is none
  claim every screen in old @screens { screen.id == id or @screens.has(screen) }

  @screens.retain(screen => screen.id != id)
}

// This returns false, and changes nothing, if the name is blank or is another screen's.
pub fn Rack.rename(edit self, id: ScreenId, name: Str) -> Bool {
  spec is_free = every other in old @screens {
    other.id == id or as_read(other.name) != as_read(name)
  }

  claim result == (is_free and as_read(name) != "" and (old self).find(id) is not none)
  claim result or identical(self, old self)
  claim if result {
    @screens == (old @screens).map(it => if it.id == id { Screen { ..it, name } } else { it })
  }

  index = place_to_rename(@screens, id, name) else return false
  @screens[index].name = name
  true
}

pub fn Rack.reshape(edit self, id: ScreenId, held: Curve) {
  claim @screens == (old @screens).map(it => if it.id == id { Screen { ..it, held } } else { it })

  index = place_of(@screens, id) else return
  @screens[index].held = held
}
