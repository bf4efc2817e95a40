// Fields for the page's three units. A number that's out of range is turned down with its limits.
import widgets/toasts
import ./units { Microns, Percent, Rate, Tenths }

pub view RateField(label: Str, rate: Tenths, on.enter: Rate) {
  fn enter(typed: Tenths) {
    on.enter(Rate.of(typed) else return refuse(label, "0.1 to 50,000 kg/h"))
  }

  <span class="input" data-unit="kg/h">
    <input inputmode="decimal" aria-label={label} value={rate} on.change={enter(value)}/>
  </span>
}

pub view PercentField(label: Str, percent: Tenths, on.enter: Percent) {
  fn enter(typed: Tenths) {
    on.enter(Percent.of(typed) else return refuse(label, "0 to 100%"))
  }

  <span class="input" data-unit="%">
    <input inputmode="decimal" aria-label={label} value={percent} on.change={enter(value)}/>
  </span>
}

pub view SizeField(label: Str, size: Int, on.enter: Microns, ...input) {
  fn enter(typed: Int) {
    on.enter(Microns.of(typed) else return refuse(label, "10 to 5000 µm"))
  }

  <span class="input" data-unit="µm">
    <input inputmode="numeric" aria-label={label} value={size} on.change={enter(value)} .../>
  </span>
}

fn refuse(label: Str, range: Str) {
  toasts.show("“{label}” has to be from {range}.", kind: :warning)
}
