// The grinder's settings. A finer one sends less around again, but grinds slower and hotter.
import json { Json }
import ./curve { Curve }
import ./names { as_read }
import ./roster { Listed, free_id, is_taken, place_of, place_to_rename }
import ./sieve_test { SieveTest }
import ./units { Percent, Rate }

pub const max_settings = 6

pub type SettingId = Int where 0 <= it < max_settings

pub data Setting {
  key id: SettingId,
  name: Text,
  sieve_test: SieveTest,
  grind: Curve,
  // The most that the grinder can take, counting what comes back.
  capacity: Rate,
  // The part of its remaining aroma that powder loses in each pass through the grinder.
  aroma_loss: Percent,
}

pub Setting is Json

pub Setting is Listed {
  fn listed_id(self) -> Int { @id }
  fn listed_name(self) -> Str { @name }
}

// They're in the order that they were added. There's always one, and no two share an id or a name.
pub type Settings { pub readonly all: List<Setting> }
  claim 1 <= @all.size <= max_settings
  // allow(slow-guard): There are only six ids, so the test stops by the seventh setting.
  claim every later in 0..@all.size {
    every earlier in 0..later {
      @all[earlier].id != @all[later].id and @all[earlier].name != @all[later].name
    }
  }

pub Settings is Json

pub fn Settings.new(
  sieve_test: SieveTest,
  grind: Curve,
  capacity: Rate,
  loss: Percent,
) -> Settings {
  only = Setting { id: 0, name: "Setting 1", sieve_test, grind, capacity, aroma_loss: loss }
  Settings { all: [only] }
}

pub fn Settings.find(self, id: SettingId) -> Setting? { @all.first_where(it => it.id == id) }

pub fn Settings.is_full(self) -> Bool { @all.size == max_settings }

// The copy goes last. This returns none if there's no room, or no such setting.
pub fn Settings.add_copy(edit self, original: SettingId) -> SettingId? {
  claim (result is none) == (old @all.size == max_settings or (old self).find(original) is none)
  claim if result is none { identical(self, old self) }
  claim if result is some(id) and (old self).find(original) is some(copied) {
    @all == old @all + [Setting { ..copied, id, name: @all[@all.size - 1].name }]
  }

  if @is_full() { return none }
  copied = try @find(original)
  id = try free_id(@all, max_settings)
  var number = 1
  while is_taken(@all, "Setting {number}", id) { number += 1 }

  @all.push(Setting { ..copied, id, name: "Setting {number}" })
  id
}

// The only setting stays.
pub fn Settings.remove(edit self, id: SettingId) {
  claim @all == if old @all.size == 1 { old @all } else { (old @all).filter(it => it.id != id) }

  if @all.size > 1 { @all.retain(it => it.id != id) }
}

// This returns false, and changes nothing, if the name is blank or is another setting's.
pub fn Settings.rename(edit self, id: SettingId, name: Str) -> Bool {
  spec is_free = every other in old @all { other.id == id or as_read(other.name) != as_read(name) }

  claim result == (is_free and as_read(name) != "" and (old self).find(id) is not none)
  claim result or identical(self, old self)
  claim if result {
    @all == (old @all).map(it => if it.id == id { Setting { ..it, name } } else { it })
  }

  index = place_to_rename(@all, id, name) else return false
  @all[index].name = name
  true
}

pub fn Settings.use_test(edit self, id: SettingId, stack: SieveTest) {
  claim if stack.grind() returns tested {
    @all == (old @all).map(it => {
      if it.id == id { Setting { ..it, sieve_test: stack, grind: tested } } else { it }
    })
  }

  grind = stack.grind()
  index = place_of(@all, id) else return
  @all[index].sieve_test = stack
  @all[index].grind = grind
}

pub fn Settings.reshape(edit self, id: SettingId, grind: Curve) {
  claim @all == (old @all).map(it => if it.id == id { Setting { ..it, grind } } else { it })

  index = place_of(@all, id) else return
  @all[index].grind = grind
}

pub fn Settings.set_capacity(edit self, id: SettingId, capacity: Rate) {
  claim @all == (old @all).map(it => if it.id == id { Setting { ..it, capacity } } else { it })

  index = place_of(@all, id) else return
  @all[index].capacity = capacity
}

pub fn Settings.set_aroma_loss(edit self, id: SettingId, aroma_loss: Percent) {
  claim @all == (old @all).map(it => if it.id == id { Setting { ..it, aroma_loss } } else { it })

  index = place_of(@all, id) else return
  @all[index].aroma_loss = aroma_loss
}
