// The page's state: the mill that's being worked on, and all that follows from it.
import storage
import ./comparison
import ./example { example_mill }
import ./mill { Mill }
import ./screen { ScreenId }
import ./smoothing { smooth_powder }

live saved = storage.slot("mill", example_mill())
var chosen: ScreenId? = none

pub live mill = @saved.value
pub live grind = smooth_powder(@mill.grind)
pub live trials = comparison.compare(@grind, @mill.rack.screens, @mill.job)
pub live best = comparison.best(@trials)

// The screen that's in the loop. Until someone chooses one, it's whichever is best.
pub live shown = @trials.get(@trials.find_where(trial => trial.screen.id == @chosen) else 0)

pub fn choose(id: ScreenId) { @chosen = id }

pub fn change(make_change: fn(edit Mill)) {
  var changed = copy @mill
  make_change(edit changed)
  @saved.set(changed)
}
