// The page's state: the mill that's being worked on, and all that follows from it.
import storage
import extra/undo { History }
import ./advice { advise, pairs_of }
import ./comparison { Pair }
import ./curve { Curve }
import ./example { example_mill }
import ./mill { Mill, Part }
import ./screen { ScreenId }
import ./setting { SettingId }

// A curve that's being dragged. The whole page follows it, but it isn't saved until it's let go.
data Draft { part: Part, curve: Curve }

live saved = storage.slot("mill", example_mill(), on.outside_change: follow_other_tab())
var history = History<Mill>.new()
var draft: Draft? = none
var chosen_setting: SettingId? = none
var chosen_screen: ScreenId? = none

// Whether the example was changed while it stood in for a save, and that change couldn't be saved.
var has_changed_stand_in = false

pub live mill = with_draft(@saved.value, @draft)
pub live comparisons = comparison.compare_all(@mill)
pub live advice = advise(pairs_of(@comparisons))
pub live can_undo = @history.can_undo()
pub live can_redo = @history.can_redo()
pub live drafted_part = @draft?.part

// A tab that's open when the save turns unreadable keeps the mill that it had.
pub live is_example_standing_in =
  @saved.is_unreadable and (@has_changed_stand_in or @saved.value == example_mill())

// The loop has what was chosen, or else what the advice names, or else what's first.
live named = @advice.named()

live compared =
  @comparisons[place_of_setting(@chosen_setting) else place_of_setting(@named?.setting.id) else 0]

pub live setting = @compared.setting
pub live grind = @compared.grind
pub live pairs = @compared.pairs

pub live shown = @pairs.get(
  @pairs.find_where(pair => pair.screen.id == @chosen_screen)
    else @pairs.find_where(pair => pair == @named)
    else 0
)

fn place_of_setting(id: SettingId?) -> Size? { @comparisons.find_where(it => it.setting.id == id) }

// A screen's name is enough while there's only one setting.
pub fn name_of(pair: Pair) -> Text {
  if @comparisons.size == 1 {
    pair.screen.name
  } else {
    "{pair.screen.name} at {pair.setting.name}"
  }
}

fn with_draft(take base: Mill, unsaved: Draft?) -> Mill {
  if unsaved is some(shape) { base.reshape(shape.part, shape.curve) }
  base
}

pub fn choose(setting_id: SettingId, screen_id: ScreenId) {
  choose_setting(setting_id)
  @chosen_screen = screen_id
}

pub fn choose_setting(id: SettingId) {
  drop_draft()
  @chosen_setting = id
}

// Every change comes through here, and cancels any drag that's under way.
pub fn change(make_change: fn(edit Mill)) {
  drop_draft()
  var changed = newest()
  @history.change(edit changed, make_change)
  save(changed)
}

pub fn step_back() {
  // During a drag, it's the drag that's undone.
  if @draft is not none { return drop_draft() }
  var changed = newest()
  if @history.undo(edit changed) { save(changed) }
}

pub fn step_forward() {
  drop_draft()
  var changed = newest()
  if @history.redo(edit changed) { save(changed) }
}

fn save(changed: Mill) {
  was_standing_in = @is_example_standing_in

  // Unlike `set`, this won't erase what another tab has saved since a save failed here.
  @saved.change(it => it = copy changed)
  @has_changed_stand_in = was_standing_in and @saved.is_unreadable
}

// A tab that's been frozen, or left for another site, hasn't heard what other tabs saved meanwhile.
fn newest() -> Mill {
  @saved.read_again()
  @saved.value
}

task catch_up {
  loop {
    await Window.wait_for(["visibilitychange", "pageshow"])
    @saved.read_again()
  }
}

// Undo mustn't erase what another tab has saved.
fn follow_other_tab() {
  drop_draft()
  @history.clear()
  @has_changed_stand_in = false
}

pub fn reset() {
  change(it => it = example_mill())
  @chosen_setting = none
  @chosen_screen = none
}

pub fn add_screen(name: Str, held: Curve) { change(it => @chosen_screen = it.rack.add(name, held)) }

pub fn remove_screen(id: ScreenId) { change(it => it.rack.remove(id)) }

pub fn add_setting(original: SettingId) {
  change(it => @chosen_setting = it.settings.add_copy(original))
}

pub fn reshape(part: Part, curve: Curve) {
  set_draft(part, curve)
  keep_draft()
}

// A setting or a screen stays in the loop while it's worked on, even if it stops being the best.
pub fn keep_in_loop(part: Part) {
  match part {
    :grinder(id) => @chosen_setting = id
    :screen(id) => @chosen_screen = id
  }
}

pub fn set_draft(part: Part, curve: Curve) {
  // Shaping a screen may make another setting the best, too.
  @chosen_setting = @setting.id
  keep_in_loop(part)
  @draft = Draft { part, curve }
}

pub fn keep_draft() {
  shape = @draft.take() else return
  change(it => it.reshape(shape.part, shape.curve))
}

pub fn drop_draft() { @draft = none }
