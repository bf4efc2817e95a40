import test_tabs { BrowserTab, browser_only, css }
import ./helpers { column_of, enter, open_mill, plain_mill }

with test_tabs

fn selected_point(tab: BrowserTab) -> Text { tab.name_of(css(".handle[aria-current=true]")) }

test "the arrow keys move a point, and with Shift the whole curve" {
  tab = open_mill(plain_mill())
  tab.press_in("290 µm, 100.0% passes", "down")
  expect selected_point(tab) == "290 µm, 99.0% passes"
  tab.press("shift+right")
  expect selected_point(tab) == "309 µm, 99.0% passes"
  expect tab.is_visible("319 µm, 0.0% passes")
}

test "a point's size and chance can be typed" {
  tab = open_mill(plain_mill())
  tab.focus("290 µm, 100.0% passes")
  enter(tab, "Chance of passing", "80")
  enter(tab, "Size", "900")
  expect selected_point(tab) == "299 µm, 80.0% passes"
  expect tab.value("Size") == "299"

  // Now 80% of three quarters passes, so 60 kg/h takes 100 kg/h of grinding.
  expect column_of(tab, 6).first() == "100.0 kg/h"
}

test "points are added and removed, down to the last two" {
  tab = open_mill(plain_mill())
  tab.focus("290 µm, 100.0% passes")
  tab.click("Add point")
  expect selected_point(tab) == "295 µm, 50.0% passes"
  tab.click("Remove point")
  expect tab.is_disabled("Remove point")
  tab.press_in("290 µm, 100.0% passes", "delete")
  expect tab.count(css(".screens .handle")) == 2
}

test "a double click adds a point, unless it's on one" {
  browser_only()
  tab = open_mill(plain_mill())
  tab.double_click("430 µm, 100.0% finer")
  expect tab.count(css(".grinder .handle")) == 8
  tab.double_click(css(".screens .plot"))
  expect tab.is_visible("224 µm, 100.0% passes")
}
