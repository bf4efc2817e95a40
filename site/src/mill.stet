// Everything that the miller has told the page. It's saved, and undone, as one value.
import json { Json }
import ./curve { Curve }
import ./job { Job }
import ./screen { Screen, ScreenId, as_read, max_screens }
import ./setting { Setting, SettingId, Settings }
import ./sieve_test { SieveTest }
import ./units { Microns, Percent, Rate }

pub data Mill { settings: Settings, rack: Rack, job: Job }

pub Mill is Json {
  is_saved = true
  version = 2

  fn upgrade(take old: MillV1) -> Mill {
    settings = Settings(old.sieve_test, old.grind, old.job.capacity, old.job.aroma_loss)
    job = Job {
      feed: old.job.feed,
      target_share: old.job.target_share,
      target_size: old.job.target_size,
      dust_size: old.job.dust_size,
    }

    Mill { settings, rack: old.rack, job }
  }
}

// A mill as it was saved before there were settings.
data MillV1 { sieve_test: SieveTest, grind: Curve, rack: Rack, job: JobV1 }
pub MillV1 is Json

data JobV1 {
  feed: Rate,
  capacity: Rate,
  target_share: Percent,
  target_size: Microns,
  dust_size: Microns,
  aroma_loss: Percent,
}

pub JobV1 is Json

// The parts of the mill that have a curve to shape.
pub type Part = grinder(SettingId) | screen(ScreenId)

pub fn Mill.curve_of(self, part: Part) -> Curve? {
  match part {
    :grinder(id) => @settings.find(id)?.grind
    :screen(id) => @rack.find(id)?.held
  }
}

pub fn Mill.reshape(edit self, part: Part, curve: Curve) {
  claim @job == old @job
  claim @settings.all == (old @settings.all).map(it => {
    if part == :grinder(it.id) { Setting { ..it, grind: curve } } else { it }
  })

  claim @rack.screens == (old @rack.screens).map(it => {
    if part == :screen(it.id) { Screen { ..it, held: curve } } else { it }
  })

  match part {
    :grinder(id) => @settings.reshape(id, curve)
    :screen(id) => @rack.reshape(id, curve)
  }
}

// The screens to compare. No two have the same id or the same name, so none can be listed twice.
pub type Rack { pub readonly screens: List<Screen> }
  // allow(slow-guard): There are only eight ids, so the test stops by the ninth screen.
  claim every later in 0..@screens.size {
    every earlier in 0..later {
      @screens[earlier].id != @screens[later].id and @screens[earlier].name != @screens[later].name
    }
  }

pub Rack is Json

pub fn Rack.new() -> Rack { Rack { screens: [] } }

pub fn Rack.is_full(self) -> Bool { @screens.size >= max_screens }

pub fn Rack.find(self, id: ScreenId) -> Screen? { @screens.first_where(screen => screen.id == id) }

// Whether any screen but this one has a name that reads the same.
pub fn Rack.is_taken(self, name: Str, id: ScreenId) -> Bool {
  @screens.any(other => other.id != id and as_read(other.name) == as_read(name))
}

// A name that's taken gets a number after it. This returns none if the rack is full.
pub fn Rack.add(edit self, name: Str, held: Curve) -> ScreenId? {
  claim (result is none) == every id in 0..max_screens { (old self).find(id) is not none }
  claim if result is none { identical(self, old self) }
  claim every screen in old @screens { @screens.has(screen) }
  claim if result is some(id) {
    @screens.size == old @screens.size + 1 and @find(id)?.held == held
  }

  id = try @free_id()
  var free_name: Text = name, number = 1
  while @is_taken(free_name, id) {
    number += 1
    free_name = "{name} ({number})"
  }

  @screens.push(Screen { id, name: free_name, held })
  id
}

fn Rack.free_id(self) -> ScreenId? {
  for id in 0..max_screens {
    if @find(id) is none { return id }
  }

  none
}

pub fn Rack.remove(edit self, id: ScreenId) {
  claim @find(id) is none
  claim every screen in old @screens { screen.id == id or @screens.has(screen) }

  @screens.retain(screen => screen.id != id)
}

// This returns false, and changes nothing, if the name is blank or is another screen's.
pub fn Rack.rename(edit self, id: ScreenId, name: Str) -> Bool {
  spec is_free = every other in old @screens {
    other.id == id or as_read(other.name) != as_read(name)
  }

  claim result == (is_free and as_read(name) != "" and (old self).find(id) is not none)
  claim result or identical(self, old self)
  claim if result {
    @screens == (old @screens).map(it => if it.id == id { Screen { ..it, name } } else { it })
  }

  if as_read(name).is_empty() or @is_taken(name, id) { return false }
  index = @screens.find_where(screen => screen.id == id) else return false
  @screens[index].name = name
  true
}

pub fn Rack.reshape(edit self, id: ScreenId, held: Curve) {
  claim @screens == (old @screens).map(it => if it.id == id { Screen { ..it, held } } else { it })

  index = @screens.find_where(screen => screen.id == id) else return
  @screens[index].held = held
}
