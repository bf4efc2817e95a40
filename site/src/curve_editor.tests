import json
import test_tabs { BrowserTab, css }
import ./helpers { column_of, headline, open_mill, plain_mill }
import ./pointing { Device, pull }

with test_tabs

// Where a size and a percent are, in pixels from a chart's corner.
fn spot(tab: BrowserTab, panel: Str, size: F64, percent: F64) -> (F64, F64) {
  area = tab.bounding_box(css("{panel} .plot"))
  ((size / 10.0).ln() / 500.0.ln() * area.width, (1.0 - percent / 100.0) * area.height)
}

fn point_to(tab: BrowserTab, panel: Str, size: F64, percent: F64) {
  (x, y) = spot(tab, panel, size, percent)
  tab.point_at(css("{panel} .plot"), x, y)
}

fn returned(tab: BrowserTab) -> Text { tab.texts(css(".returning strong")).join("") }

// Lifts the grinder's point at 30 µm to the top, which makes all of the powder fine.
fn begin_drag() -> BrowserTab {
  tab = open_mill(plain_mill())
  tab.resize(1360, 1000)
  point_to(tab, ".grinder", 30.0, 25.0)
  tab.pointer_down()
  point_to(tab, ".grinder", 30.0, 110.0)
  expect returned(tab) == "0.0 kg/h"
  tab
}

test "the loop follows a drag, which is saved when it's let go" {
  tab = begin_drag()
  tab.pointer_up()
  point_to(tab, ".grinder", 60.0, 50.0)
  expect returned(tab) == "0.0 kg/h"
  tab.reload()
  expect column_of(tab, :passes) == ["1.00", "1.00", "1.00", "1.00"]
}

test "points that were pushed aside spring back during the drag" {
  tab = begin_drag()
  point_to(tab, ".grinder", 30.0, 25.0)
  expect returned(tab) == "20.0 kg/h"
}

test "Escape cancels a drag, and the rest of it does nothing" {
  tab = begin_drag()
  tab.press("escape")
  point_to(tab, ".grinder", 30.0, 95.0)
  tab.pointer_up()
  expect returned(tab) == "20.0 kg/h"
}

test "a screen that's slid by its line stays in the loop, though it's no longer the best" {
  tab = open_mill(plain_mill())
  tab.resize(1360, 1000)
  point_to(tab, ".screens", 295.0, 50.0)
  tab.pointer_down()
  point_to(tab, ".screens", 70.0, 50.0)
  tab.pointer_up()
  expect tab.texts(css(".loop h2")) == ["The loop with Steel"]
  expect returned(tab) == "180.0 kg/h"
  expect column_of(tab, :screen).first() == "Brass"
}

test "a second finger is ignored, and a touch that's canceled changes nothing" {
  tab = open_mill(plain_mill())
  tab.resize(1360, 1000)
  area = css(".grinder .plot")
  (x, y) = spot(tab, ".grinder", 30.0, 25.0)
  (other_x, other_y) = spot(tab, ".grinder", 420.0, 75.0)
  tab.finger_down(area, x, y)
  tab.finger_move(area, x, -20.0)
  tab.finger_down(area, other_x, other_y, finger: 2)
  tab.finger_move(area, other_x + 4.0, other_y, finger: 2)
  tab.finger_up(finger: 2)
  expect returned(tab) == "0.0 kg/h"
  tab.cancel_touch()
  expect returned(tab) == "20.0 kg/h"
}

test "a whole drag is one step to undo, and a click is none" {
  tab = begin_drag()
  point_to(tab, ".grinder", 40.0, 90.0)
  tab.pointer_up()
  tab.click("430 µm, 100.0% finer")
  tab.click("Undo")
  expect returned(tab) == "20.0 kg/h"
  expect tab.is_disabled("Undo")
}

test "a change from another tab cancels a drag" {
  tab = begin_drag()
  var other = plain_mill()
  other.job.feed = 30.0
  tab.store(:local, "mill", json.encode(other))
  tab.pointer_up()
  expect returned(tab) == "10.0 kg/h"
}

test "a finger slides a line without scrolling the page" {
  tab = open_mill(plain_mill())
  tab.resize(1360, 1000)
  area = css(".screens .plot")
  (x, y) = spot(tab, ".screens", 295.0, 50.0)
  tab.finger_down(area, x, y)
  for step in 1..=12 {
    tab.finger_move(area, x - F64(step) * 10.0, y - F64(step) * 3.0)
  }

  tab.finger_up()
  expect returned(tab) == "180.0 kg/h"
}

test "Undo during a drag takes back the drag" {
  tab = begin_drag()
  tab.press("ctrl+z")
  tab.pointer_up()
  expect returned(tab) == "20.0 kg/h"
}

test "whatever is pressed on a chart, what was being typed counts as if it had been entered" {
  set_time_limit(120s)
  (field, typed) = each(("Size", "280"), ("Chance of passing", "90"), ("Grinder capacity", "125"))
  (target, right) = each(
    ("300 µm, 0.0% passes", 0.0),
    ("300 µm, 0.0% passes", 30.0),
    (css(".screens .grip"), 0.0),
    ("30 µm, 25.0% finer", 30.0),
  )
  device = each(Device.mouse, :finger)

  saved = [true, false].map(is_entered => {
    tab = open_mill(plain_mill())
    tab.resize(1360, 1000)
    tab.focus("290 µm, 100.0% passes")
    tab.type(field, typed)
    if is_entered { tab.press("enter") }
    pull(tab, device, target, right)
    mill = tab.stored(:local, "mill")
    tab.close()
    mill
  })

  expect saved[0] != json.encode(plain_mill())
  expect saved[1] == saved[0]
}

test "the screen that's pressed is the one that's dragged, even if what was typed favors another" {
  tab = open_mill(plain_mill())
  tab.resize(1360, 1000)
  tab.type("Fineness target", "70")
  pull(tab, each(Device.mouse, :finger), "300 µm, 0.0% passes", 100.0)
  expect headline(tab) == "Use Punched."
  expect tab.texts(css(".loop h2")) == ["The loop with Steel"]
  expect tab.is_visible("290 µm, 100.0% passes") and not tab.is_visible("300 µm, 0.0% passes")
}
