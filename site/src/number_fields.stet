// Fields for the page's three units. An entry that's out of range is turned down with its limits,
// and one that isn't a number with what the field takes.
//
// Each is tied to a draft, which reads a number as the person's language writes it. After each
// entry it goes back to the number that it was given, unless that's what it already reads as.
import editing { Draft }
import widgets/toasts
import ./units { Microns, Percent, Rate, Tenths }

const rates = "0.1 to 50,000 kg/h"
const percents = "0 to 100%"
const sizes = "10 to 5000 µm"

pub view RateField(label: Str, rate: Tenths, on.enter: Rate) {
  <TenthsField
    label={label}
    unit="kg/h"
    number={rate}
    on.enter={on.enter(Rate.of(value) else return refuse(label, rates))}
    on.unread={explain(label, "a number from {rates}, in tenths")}
  />
}

pub view PercentField(label: Str, percent: Tenths, on.enter: Percent) {
  <TenthsField
    label={label}
    unit="%"
    number={percent}
    on.enter={on.enter(Percent.of(value) else return refuse(label, percents))}
    on.unread={explain(label, "a number from {percents}, in tenths")}
  />
}

// A percent that may be left blank.
pub view LimitField(label: Str, limit: Tenths?, on.enter: Percent?) {
  fn enter_text(text: Str) {
    if text.is_blank() { return on.enter(none) }
    explain(label, "a number from {percents}, in tenths, or a blank for no limit")
  }

  <TenthsField
    label={label}
    unit="%"
    number={limit}
    placeholder="No limit"
    on.enter={on.enter(Percent.of(value) else return refuse(label, percents))}
    on.unread={enter_text(value)}
  />
}

view TenthsField(
  label: Str,
  unit: Literal,
  number: Tenths?,
  on.enter: Tenths,
  on.unread: Text,
  ...input,
) {
  var draft = draft_of(number)
  live follower = following(number, @draft.value(), on.stray: @draft = draft_of(number))

  fn enter() {
    @follower.note_entry()
    on.enter(@draft.value() else return on.unread(@draft.text()))
  }

  <span class="input" data-unit={unit}>
    <input inputmode="decimal" aria-label={label} value={edit @draft} on.change={enter()} .../>
  </span>
}

fn draft_of(number: Tenths?) -> Draft<Tenths> { Draft.of(number else return Draft<Tenths>.blank()) }

pub view SizeField(label: Str, size: Int, on.enter: Microns, ...input) {
  var draft = Draft.of(size)
  live follower = following(some(size), @draft.value(), on.stray: @draft.set(size))

  fn enter() {
    @follower.note_entry()
    typed = @draft.value() else return explain(label, "a whole number from {sizes}")
    on.enter(Microns.of(typed) else return refuse(label, sizes))
  }

  <span class="input" data-unit="µm">
    <input inputmode="numeric" aria-label={label} value={edit @draft} on.change={enter()} .../>
  </span>
}

// Says when a field's draft has to go back to its number. Each field declares its own draft, since
// Stet has no draft of a generic type.
helper following<T: Equal + Copy + Owned>(number: T?, drafted: T?, on.stray) {
  var entries = 0

  task follow {
    restart on number, @entries

    if number is none or drafted != number { on.stray() }
  }

  pub fn note_entry() { @entries += 1 }
}

fn refuse(label: Str, range: Str) {
  toasts.show("“{label}” has to be from {range}.", kind: :warning)
}

fn explain(label: Str, wanted: Str) { toasts.show("“{label}” takes {wanted}.", kind: :warning) }
