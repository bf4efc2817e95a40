// Presses on the page, for the tests that try both a mouse and a finger.
import test_tabs { BrowserTab, css }

pub type Device = mouse | finger

// Presses at a place, in pixels from the window's corner. It may move right before it lets go.
pub fn press(tab: BrowserTab, device: Device, x: F64, y: F64, right: F64? = none) {
  (surface, across, down) = on_surface(tab, x, y)
  match device {
    :mouse => {
      tab.point_at(surface, across, down)
      tab.pointer_down()
      if right is some(pixels) { tab.point_at(surface, across + pixels, down) }
      tab.pointer_up()
    }
    :finger => {
      tab.finger_down(surface, across, down)
      if right is some(pixels) { tab.finger_move(surface, across + pixels, down) }
      tab.finger_up()
    }
  }
}

pub fn press_twice(tab: BrowserTab, device: Device, x: F64, y: F64) {
  match device {
    :mouse => {
      (surface, across, down) = on_surface(tab, x, y)
      tab.point_at(surface, across, down)
      tab.double_click(surface)
    }
    :finger => for _ in 0..2 { press(tab, device, x, y) }
  }
}

// Presses the middle of something, and lets go this many pixels to its right.
pub fn pull(tab: BrowserTab, device: Device, target: Str, right: F64) {
  if device == :finger and right == 0.0 { return tab.tap(target) }
  box = tab.bounding_box(target)
  press(tab, device, box.x + box.width / 2.0, box.y + box.height / 2.0, right: right)
}

// A tab is pointed from an element's corner, and only a dialog will do while one is open.
fn on_surface(tab: BrowserTab, x: F64, y: F64) -> (Text, F64, F64) {
  surface = if tab.count(css("dialog")) > 0 { css("dialog") } else { css("main") }
  corner = tab.bounding_box(surface)
  (surface, x - corner.x, y - corner.y)
}
