import test_tabs { BoundingBox, BrowserTab, css, open_tab, role, wait }
import ./example { example_mill }
import ./helpers { column_of, enter, fine_weights, headline, saved_mill, use_weights }
import ./pointing { Device, press, press_twice }
import ./sheets { weighed_sheet }
import ./weighing { nearest }

with test_tabs

// With the sheet's weights and this feed, only 50 mesh may do the job, and it has 12.4% dust.
fn open_job(width: Int, height: Int, dust_limit: Str) -> BrowserTab {
  tab = open_tab("/")
  tab.resize(width, height)
  enter(tab, "Feed", "80")
  enter(tab, "Dust at most", dust_limit)
  tab
}

fn expect_sheets_curve(tab: BrowserTab, advised: Str) {
  expect tab.count(css("dialog")) == 0 and tab.count(css(".grinder .handle")) == 6
  expect headline(tab) == advised
  at = column_of(tab, :screen).find("50 mesh") else panic("every screen is listed")
  expect column_of(tab, :dust)[at] == "12.4%"
}

fn scroll_to_top(tab: BrowserTab) { tab.scroll_by(css("h1"), 0.0, -5000.0) }

test "a double click on Cancel leaves the curve behind it as it was" {
  tab = open_job(1366, 768, "12")
  use_weights(tab, weighed_sheet)
  scroll_to_top(tab)
  tab.click(each("Rename setting", "Back to the example"))
  tab.double_click("Cancel")
  expect_sheets_curve(tab, "No screen does this job.")
  tab.reload()
  expect_sheets_curve(tab, "No screen does this job.")
}

test "a double click on “Use these weights” uses them, and is one step to undo" {
  tab = open_job(1366, 650, "13")
  scroll_to_top(tab)
  tab.click("Paste sieve weights")
  tab.paste("Openings and weights", weighed_sheet)
  tab.double_click("Use these weights")
  expect_sheets_curve(tab, "Use 50 mesh.")
  tab.click("Undo")
  expect saved_mill(tab).settings == example_mill().settings
}

test "a double click outside a dialog closes it, but only the next one adds a point" {
  tab = open_tab("/")
  tab.resize(1366, 768)
  tab.click("Rename setting")
  (dialog, chart) = (tab.bounding_box(css("dialog")), tab.bounding_box(css(".grinder .plot")))
  tab.point_at(css("dialog"), chart.x + 400.0 - dialog.x, chart.y + 150.0 - dialog.y)
  tab.double_click(css("dialog"))
  expect tab.count(css("dialog")) == 0 and tab.count(css(".grinder .handle")) == 9

  tab.point_at(css(".grinder .plot"), 400.0, 150.0)
  tab.double_click(css(".grinder .plot"))
  expect tab.count(css(".grinder .handle")) == 10
}

// Opens a dialog in a narrow window, whose height then puts `button` over the middle of something
// that `behind` matches. This returns the place to press, in pixels from the window's corner.
fn line_up(tab: BrowserTab, opener: Str, button: Str, behind: Str) -> (F64, F64) {
  wait(1s)
  tab.resize(390, 6000)
  tab.press_in(opener, "enter")
  if button == "Use these weights" { tab.paste("Openings and weights", fine_weights) }

  front = tab.bounding_box(button)
  middle = front.x + front.width / 2.0
  box = tab.bounding_boxes(css(behind)).min_by(it => distance_across(it, middle))
    else panic("the page has one")
  (x, y) = (middle.clamp(box.x + 4.0, box.x + box.width - 4.0), box.y + box.height / 2.0)

  // A dialog is in the middle of the window.
  tab.resize(390, 6000 + nearest(2.0 * (y - front.y - front.height / 2.0)))
  (x, y)
}

fn distance_across(box: BoundingBox, x: F64) -> Int {
  nearest((x - x.clamp(box.x, box.x + box.width)).abs())
}

// All that a press could leave behind it: what's saved, what's shown, and where the keys will go.
fn state_of(tab: BrowserTab) -> (Text?, Text, Text?) {
  focused = if tab.count(css(":focus")) == 0 { none } else { some(tab.name_of(css(":focus"))) }
  (tab.stored(:local, "mill"), tab.screen(), focused)
}

test "whatever is behind a dialog's button, a double click or tap does just what one does" {
  set_time_limit(120s)
  (opener, button) = each(
    ("Rename setting", "Cancel"),
    ("Rename", "Save"),
    ("Add screen", "Add"),
    ("Back to the example", "Cancel"),
    ("Back to the example", "Replace"),
    ("Paste sieve weights", "Use these weights"),
    ("Paste sieve weights", "Start from the last test"),
  )
  device = each(Device.mouse, :finger)

  states = [false, true].map(is_double => {
    tab = open_tab("/", browser: "{is_double}")
    seen = [".screens .plot", ".grinder .handle", ".setting-tools input"].map(behind => {
      (x, y) = line_up(tab, opener, button, behind)
      if is_double { press_twice(tab, device, x, y) } else { press(tab, device, x, y) }
      state = state_of(tab)
      expect tab.count(role(:button, button)) == 0
      tab.press("escape")
      state
    })

    tab.close()
    seen
  })

  expect states[1] == states[0]
}

test "a press elsewhere, a key, or a later tap in the same place counts as usual" {
  tab = open_tab("/")
  (x, y) = line_up(tab, "Rename setting", "Cancel", ".grinder .handle")
  press_twice(tab, :finger, x, y)
  expect tab.count(css(".handle[aria-current=true]")) == 0
  match each("elsewhere", "a key", "later") {
    "elsewhere" => tab.tap("300 µm, 73.0% finer")
    "a key" => {
      tab.press("enter")
      expect tab.is_visible("Rename the setting")
      return
    }
    else => {
      wait(501ms)
      press(tab, :finger, x, y)
    }
  }

  expect tab.count(css(".handle[aria-current=true]")) == 1
}
