import test_tabs { BrowserTab, css }
import ./helpers { column_of, curve_of, enter, open_mill, plain_mill }

with test_tabs

fn selected_point(tab: BrowserTab) -> Text { tab.name_of(css(".handle[aria-current=true]")) }

test "the arrow keys move a point, and with Shift the whole curve" {
  tab = open_mill(plain_mill())
  tab.press_in("290 µm, 100.0% passes", "down")
  expect selected_point(tab) == "290 µm, 99.0% passes"
  tab.press("shift+right")
  expect selected_point(tab) == "309 µm, 99.0% passes"
  expect tab.is_visible("319 µm, 0.0% passes")
}

test "a point's size and chance can be typed" {
  tab = open_mill(plain_mill())
  tab.focus("290 µm, 100.0% passes")
  enter(tab, "Chance of passing", "80")
  enter(tab, "Size", "900")
  expect selected_point(tab) == "299 µm, 80.0% passes"
  expect tab.value("Size") == "299"

  // Now 80% of three quarters passes, so 60 kg/h takes 100 kg/h of grinding.
  expect column_of(tab, :load).first() == "100.0 kg/h"
}

test "points are added and removed, down to the last two" {
  tab = open_mill(plain_mill())
  tab.focus("290 µm, 100.0% passes")
  tab.click("Add point")

  // On a log scale, 295 is a little past the middle.
  expect selected_point(tab) == "295 µm, 49.4% passes"
  tab.click("Remove point")
  expect tab.is_disabled("Remove point")
  tab.press_in("290 µm, 100.0% passes", "delete")
  expect tab.count(css(".screens .handle")) == 2
}

test "a double click adds a point, unless it's on one" {
  tab = open_mill(plain_mill())
  tab.double_click("430 µm, 100.0% finer")
  expect tab.count(css(".grinder .handle")) == 8
  tab.double_click(css(".screens .plot"))
  expect tab.count(css(".screens .handle")) == 3

  // The browser reports a double click at a whole pixel.
  area = tab.bounding_box(css(".screens .plot"))
  added = tab.bounding_box(css(".screens .handle[aria-current=true]"))
  expect (added.x + added.width / 2.0 - area.x - area.width / 2.0).abs() <= 1.5
}

test "a new point goes on the smooth line, and not on the straight one" {
  var mill = plain_mill()
  mill.rack.reshape(2, curve_of([(100, 0), (1600, 100)]))
  tab = open_mill(mill)
  tab.click("Put Steel in the loop")
  tab.focus("100 µm, 100.0% passes")
  tab.click("Add point")
  expect selected_point(tab) == "400 µm, 50.0% passes"
}

test "a figure that's been typed is kept when another point is pressed" {
  tab = open_mill(plain_mill())
  tab.click("30 µm, 25.0% finer")
  tab.type("Share finer", "20")
  if each(false, true) { tab.tap("230 µm, 75.0% finer") } else { tab.click("230 µm, 75.0% finer") }
  expect tab.is_visible("30 µm, 20.0% finer")
  expect selected_point(tab) == "230 µm, 75.0% finer"
}

test "a point that's been clicked has the keys, even if it had them already" {
  tab = open_mill(plain_mill())
  for _ in 0..2 { tab.click("30 µm, 25.0% finer") }
  tab.press("down")
  expect selected_point(tab) == "30 µm, 24.0% finer"
}

test "a point in the middle of a curve can be typed with only a keyboard" {
  tab = open_mill(plain_mill())
  tab.press_in("130 µm, 50.0% finer", "enter")
  expect tab.is_focused("Size") and tab.value("Size") == "130"
  enter(tab, "Size", "150")
  expect selected_point(tab) == "150 µm, 50.0% finer"
}

fn tab_to(tab: BrowserTab, target: Str) {
  for _ in 0..40 {
    if tab.is_focused(target) { return }
    tab.press("tab")
  }

  panic("Tab never reaches {target}")
}

test "the keys reach each of the tools for every point, as a mouse does" {
  (panel, share_field, count) =
    each((".grinder", "Share finer", 8), (".screens", "Chance of passing", 2))
  point = css("{panel} .handle:nth-of-type({each(0..count) + 1})")
  tab = open_mill(plain_mill())
  tab_to(tab, point)
  name = tab.name_of(point)
  tab.press("enter")
  for tool in [
    css("{panel} [aria-label=Size]"),
    share_field,
    css("{panel} button", text: "Add point"),
  ] {
    tab_to(tab, tool)
    expect tab.name_of(css("{panel} .handle[aria-current=true]")) == name
  }
}
