import test_tabs { BrowserTab, css, open_tab }
import ./example { example_mill }
import ./helpers { column_of, enter, saved_mill, use_weights }

with test_tabs

const sheet = "Mesh Empty Full\n"
  + "30 412.3 416.4\n40 398.6 410.4\n60 371.9 402.1\n80 355.2 377.7\n100 349.8 359.7\npan 286.7 308.2"

// With the sheet's weights and this feed, only 50 mesh may do the job, and it has 12.4% dust.
fn open_job(width: Int, height: Int, dust_limit: Str) -> BrowserTab {
  tab = open_tab("/")
  tab.resize(width, height)
  enter(tab, "Feed", "80")
  enter(tab, "Dust at most", dust_limit)
  tab
}

fn expect_sheets_curve(tab: BrowserTab, headline: Str) {
  expect tab.count(css("dialog")) == 0 and tab.count(css(".grinder .handle")) == 6
  expect tab.texts(css(".advice strong")) == [headline]
  at = column_of(tab, 1).find("50 mesh") else panic("every screen is listed")
  expect column_of(tab, 4)[at] == "12.4%"
}

fn scroll_to_top(tab: BrowserTab) { tab.scroll_by(css("h1"), 0.0, -5000.0) }

test "a double click on Cancel leaves the curve behind it as it was" {
  tab = open_job(1366, 768, "12")
  use_weights(tab, sheet)
  scroll_to_top(tab)
  tab.click(each("Rename setting", "Back to the example"))
  tab.double_click("Cancel")
  expect_sheets_curve(tab, "No screen does this job.")
  tab.reload()
  expect_sheets_curve(tab, "No screen does this job.")
}

test "a double click on “Use these weights” uses them, and is one step to undo" {
  tab = open_job(1366, 650, "13")
  scroll_to_top(tab)
  tab.click("Paste sieve weights")
  tab.paste("Openings and weights", sheet)
  tab.double_click("Use these weights")
  expect_sheets_curve(tab, "Use 50 mesh.")
  tab.click("Undo")
  expect saved_mill(tab).settings == example_mill().settings
}

test "a double click outside a dialog closes it, but only the next one adds a point" {
  tab = open_tab("/")
  tab.resize(1366, 768)
  tab.click("Rename setting")
  (dialog, chart) = (tab.bounding_box(css("dialog")), tab.bounding_box(css(".grinder .plot")))
  tab.point_at(css("dialog"), chart.x + 400.0 - dialog.x, chart.y + 150.0 - dialog.y)
  tab.double_click(css("dialog"))
  expect tab.count(css("dialog")) == 0 and tab.count(css(".grinder .handle")) == 9

  tab.point_at(css(".grinder .plot"), 400.0, 150.0)
  tab.double_click(css(".grinder .plot"))
  expect tab.count(css(".grinder .handle")) == 10
}
