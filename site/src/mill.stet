// Everything that the miller has told the page. It's saved, and undone, as one value.
import json { Json }
import ./curve { Curve }
import ./job { Job }
import ./screen { Rack, Screen, ScreenId, max_screens }
import ./setting { Setting, SettingId, Settings }
import ./sieve_test { SieveTest }
import ./units { Microns, Percent, Rate }

pub data Mill { settings: Settings, rack: Rack, job: Job }

pub Mill is Json {
  is_saved = true
  version = 2

  fn upgrade(take old: MillV1) -> Mill {
    settings = Settings(old.sieve_test, old.grind, old.job.capacity, old.job.aroma_loss)
    job = Job {
      feed: old.job.feed,
      target_share: old.job.target_share,
      target_size: old.job.target_size,
      dust_size: old.job.dust_size,
    }

    Mill { settings, rack: old.rack, job }
  }
}

// A mill as it was saved before there were settings.
data MillV1 { sieve_test: SieveTest, grind: Curve, rack: Rack, job: JobV1 }
pub MillV1 is Json

data JobV1 {
  feed: Rate,
  capacity: Rate,
  target_share: Percent,
  target_size: Microns,
  dust_size: Microns,
  aroma_loss: Percent,
}

pub JobV1 is Json

// The parts of the mill that have a curve to shape.
pub type Part = grinder(SettingId) | screen(ScreenId)

pub fn Mill.curve_of(self, part: Part) -> Curve? {
  match part {
    :grinder(id) => @settings.find(id)?.grind
    :screen(id) => @rack.find(id)?.held
  }
}

pub fn Mill.reshape(edit self, part: Part, curve: Curve) {
  claim @job == old @job
  claim @settings.all == (old @settings.all).map(it => {
    if part == :grinder(it.id) { Setting { ..it, grind: curve } } else { it }
  })

  claim @rack.screens == (old @rack.screens).map(it => {
    if part == :screen(it.id) { Screen { ..it, held: curve } } else { it }
  })

  match part {
    :grinder(id) => @settings.reshape(id, curve)
    :screen(id) => @rack.reshape(id, curve)
  }
}
