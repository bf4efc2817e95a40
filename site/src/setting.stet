// The grinder's settings. A finer one sends less around again, but grinds slower and hotter.
import json { Json }
import ./curve { Curve }
import ./sieve_test { SieveTest }
import ./units { Percent, Rate }

pub const max_settings = 6

pub type SettingId = Int where 0 <= it < max_settings

pub data Setting {
  key id: SettingId,
  name: Text,
  sieve_test: SieveTest,
  grind: Curve,
  // The most that the grinder can take, counting what comes back.
  capacity: Rate,
  // The part of its remaining aroma that powder loses in each pass through the grinder.
  aroma_loss: Percent,
}

pub Setting is Json

// They're in the order that they were added. There's always one, and no two share an id or a name.
pub type Settings { pub readonly all: List<Setting> }
  claim 1 <= @all.size <= max_settings
  // allow(slow-guard): There are only six ids, so the test stops by the seventh setting.
  claim every later in 0..@all.size {
    every earlier in 0..later {
      @all[earlier].id != @all[later].id and @all[earlier].name != @all[later].name
    }
  }

pub Settings is Json

pub fn Settings.new(
  sieve_test: SieveTest,
  grind: Curve,
  capacity: Rate,
  loss: Percent,
) -> Settings {
  only = Setting { id: 0, name: "Setting 1", sieve_test, grind, capacity, aroma_loss: loss }
  Settings { all: [only] }
}

pub fn Settings.find(self, id: SettingId) -> Setting? { @all.first_where(it => it.id == id) }

pub fn Settings.use_test(edit self, id: SettingId, stack: SieveTest) {
  spec grind = stack.grind()
  claim @all == (old @all).map(it => {
    if it.id == id { Setting { ..it, sieve_test: stack, grind } } else { it }
  })

  index = @all.find_where(it => it.id == id) else return
  @all[index].sieve_test = stack
  @all[index].grind = stack.grind()
}

pub fn Settings.reshape(edit self, id: SettingId, grind: Curve) {
  claim @all == (old @all).map(it => if it.id == id { Setting { ..it, grind } } else { it })

  index = @all.find_where(it => it.id == id) else return
  @all[index].grind = grind
}

pub fn Settings.set_capacity(edit self, id: SettingId, capacity: Rate) {
  claim @all == (old @all).map(it => if it.id == id { Setting { ..it, capacity } } else { it })

  index = @all.find_where(it => it.id == id) else return
  @all[index].capacity = capacity
}

pub fn Settings.set_aroma_loss(edit self, id: SettingId, aroma_loss: Percent) {
  claim @all == (old @all).map(it => if it.id == id { Setting { ..it, aroma_loss } } else { it })

  index = @all.find_where(it => it.id == id) else return
  @all[index].aroma_loss = aroma_loss
}
