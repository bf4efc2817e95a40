// The first half of a double click or tap may close a dialog, and then the second lands on what was
// behind it. Stet only keeps that from clicking a control, so this drops the rest of its events.
import browser

// Another press that's this soon, and within this many pixels, is taken as the second half.
const longest_gap = 500ms
const reach = 24.0

data Click { x: F64, y: F64, time: MonotonicTime }

// A click on a dialog's button, or outside the dialog. It's kept until a press doesn't repeat it.
var first: Click? = none
var is_quick_tap = false

pub fn guard_behind_dialogs() {
  window.on_pointerdown(event => stop_if_quick(event), capture: true)
  window.on_mousedown(event => drop_if_repeated(event), capture: true)
  window.on_click(event => drop_if_repeated(event), capture: true)
  window.on_click(event => note_if_in_dialog(event), capture: true)
  window.on_dblclick(event => drop_if_repeated(event), capture: true)
}

fn note_if_in_dialog(event: MouseEvent) {
  // A click outside a dialog goes to the dialog itself.
  is_in_dialog = event.target_element?.matches("dialog, dialog button, dialog button *") == true
  if is_in_dialog and not is_from_key(event) {
    @first = Click { x: event.client_x, y: event.client_y, time: Clock.monotonic() }
  }
}

// This is where a drag would start, and it comes before the browser has counted the press.
fn stop_if_quick(event: browser.PointerEvent) {
  is_quick = @first is some(click)
    and Clock.monotonic() - click.time <= longest_gap
    and (event.client_x - click.x).hypot(event.client_y - click.y) <= reach
  @is_quick_tap = is_quick and event.pointer_type == "touch"
  if is_quick { event.stop_propagation() }
}

fn drop_if_repeated(event: MouseEvent) {
  if @first is none or is_from_key(event) { return }

  // `detail` counts the clicks in a row, but a browser may give 1 for every tap.
  if event.detail > 1 or @is_quick_tap {
    event.prevent_default()
    event.stop_propagation()
  } else {
    @first = none
  }
}

fn is_from_key(event: MouseEvent) -> Bool { event.detail == 0 }
