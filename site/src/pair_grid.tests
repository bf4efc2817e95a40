import test_tabs { BrowserTab, css, open_tab, role }
import ./helpers {
  column_of, curve_of, enter, full_mill, headline, open_mill, plain_mill, saved_mill, shown_setting,
  three_settings,
}
import ./screen { Rack }

with test_tabs

// What a screen reader says for each cell, row by row.
fn cells(tab: BrowserTab) -> List<Text> { tab.texts(css(".pair")) }

fn pairs_that_say(tab: BrowserTab, words: Str) -> List<Text> {
  cells(tab).filter(cell => cell.contains(words)).map(cell => cell.cut(':').0)
}

// The text of `part` in each cell under a setting's heading.
fn under(tab: BrowserTab, setting: Str, part: Str) -> List<Text> {
  at = tab.texts(css(".pairs thead th")).find(setting) else panic("{setting} has a column")
  tab.texts(css(".pairs tbody tr > :nth-child({at + 1}) {part}"))
}

fn cell_for(pair: Str) -> Text { css(".pair", showing: "{pair}:") }

fn expect_the_three_settings(tab: BrowserTab) {
  expect headline(tab) == "Use 40 mesh at Coarse."
  expect tab.texts(css(".pairs thead th")) == ["Screen", "Setting 1", "Fine", "Coarse"]
  expect cells(tab).size == 15
  expect pairs_that_say(tab, "Recommended") == [
    "30 mesh at Fine", "40 mesh at Setting 1", "40 mesh at Fine", "40 mesh at Coarse",
    "50 mesh at Setting 1", "50 mesh at Fine", "50 mesh at Coarse",
  ]
  expect tab.texts(css(".pair.best"))
    == ["40 mesh at Coarse: Recommended Best 95.1% aroma 142.5 kg/h"]
}

test "the grid comes with a second setting, whose column is the first's until it's changed" {
  tab = open_tab("/")
  expect not tab.is_visible("Settings and screens")
  tab.click("Add setting")
  expect tab.is_visible("Settings and screens") and headline(tab) == "Use 40 mesh at Setting 1."
  first = under(tab, "Setting 1", ".pair")
  expect first.size == 5
  expect first.map(cell => cell.replace("Setting 1", "Setting 2").replace(" Best", ""))
    == under(tab, "Setting 2", ".pair")

  enter(tab, "Grinder capacity", "120")
  expect shown_setting(tab) == "Setting 2" and not column_of(tab, :verdict).has("Recommended")
  expect under(tab, "Setting 1", ".pair") == first
}

test "choosing a cell shows its pair, and leaves the advice" {
  tab = open_mill(three_settings())
  expect_the_three_settings(tab)
  tab.click(cell_for("50 mesh at Coarse"))
  expect tab.texts(css(".stations dt + dd"))[1] == "228.2 kg/h"
  tab.click(cell_for("60 mesh at Fine"))
  expect tab.texts(css(".loop .missed dd")) == ["151.4 kg/h", "limit 140.0 kg/h"]

  tab.click(cell_for("30 mesh at Fine"))
  expect tab.texts(css(".stations dt + dd"))[1] == "106.9 kg/h"
  expect tab.texts(css(".passes strong")) == ["1.07 times", "90.4%"]
  expect tab.value("Grinder capacity") == "140.0"
  expect tab.is_visible("45 µm, 12.0% finer") and tab.is_visible("600 µm, 0.0% passes")
  expect tab.texts(css(".pair[aria-current=true]"))
    == ["30 mesh at Fine: Recommended 90.4% aroma 131.0 kg/h"]
  expect_the_three_settings(tab)
}

test "the dust limit is kept to the tenth, and a blank takes it away" {
  tab = open_mill(three_settings())
  enter(tab, "Dust at most", "9")
  expect pairs_that_say(tab, "Recommended") == ["40 mesh at Coarse", "50 mesh at Coarse"]
  expect under(tab, "Setting 1", ".badge")[..4]
    == ["Too coarse", "Too dusty", "Too dusty", "Too dusty, and overloads"]
  enter(tab, "Dust at most", "9.2")
  expect pairs_that_say(tab, "Too dusty").has("40 mesh at Setting 1")
  enter(tab, "Dust at most", "9.3")
  expect pairs_that_say(tab, "Recommended").has("40 mesh at Setting 1")
  enter(tab, "Dust at most", "5")
  expect tab.count(css(".pairs .success, .best")) == 0
  enter(tab, "Dust at most", "")
  expect_the_three_settings(tab)
}

test "a removed setting comes back whole, and is there after a reload and in another tab" {
  tab = open_mill(three_settings())
  before = cells(tab)
  tab.click("Remove setting")
  expect headline(tab) == "Use 40 mesh at Setting 1." and cells(tab).size == 10
  tab.click("Undo")
  expect saved_mill(tab) == three_settings()

  tab.click(cell_for("30 mesh at Fine"))
  tab.reload()
  for either in [tab, open_tab("/")] {
    expect_the_three_settings(either)
    expect cells(either) == before
    expect either.texts(css(".loop h2")) == ["The loop with 40 mesh at Coarse"]
  }
}

test "two tabs can each work on a setting, and neither loses the other's change" {
  first = open_mill(three_settings())
  second = open_tab("/")
  second.click(role(:tab, "Fine"))
  first.type("Grinder capacity", "200")
  second.type("Grinder capacity", "100")
  for tab in [first, second] { tab.press("enter") }
  expect saved_mill(first).settings.all.map(it => it.capacity) == [180.0, 100.0, 200.0]
  expect cells(first) == cells(second)
  expect (shown_setting(first), shown_setting(second)) == ("Coarse", "Fine")
}

test "each cell has the verdict and the figures that its setting has when it's the only one" {
  var mill = full_mill()
  in_the_grid = cells(open_mill(mill)).map(cell => cell.replace(" Best", ""))
  setting = copy mill.settings.all[each(0..6)]
  for id in 0..6 {
    if id != setting.id { mill.settings.remove(id) }
  }

  tab = open_mill(mill)
  (verdicts, outputs, aromas) =
    (column_of(tab, :verdict), column_of(tab, :output), column_of(tab, :aroma))
  expect in_the_grid.size == 48 and verdicts.size == 8
  for row, name in column_of(tab, :screen) {
    expect in_the_grid.has(
      "{name} at {setting.name}: {verdicts[row]} {aromas[row]} aroma {outputs[row]}"
    )
  }
}

test "rows and columns are in the order that they were added, and a blocked pair has no figures" {
  var mill = plain_mill()
  _ = mill.settings.add_copy(0)
  mill.settings.remove(0)
  _ = mill.settings.add_copy(1)
  mill.rack.remove(0)
  _ = mill.rack.add("Plate", curve_of([(10, 100), (20, 100)]))
  tab = open_mill(mill)
  expect tab.texts(css(".pairs .name")) == ["Brass", "Steel", "Punched", "Plate"]
  expect cells(tab)[6..]
    == ["Plate at Setting 2: Nothing passes", "Plate at Setting 1: Nothing passes"]
}

test "with no screens, the grid says so, and the settings can still be worked on" {
  var mill = three_settings()
  mill.rack = Rack()
  tab = open_mill(mill)
  tab.click(role(:tab, "Fine"))
  expect tab.has_text(css(".pairs"), "no screens") and tab.value("Grinder capacity") == "140.0"
}

test "the keys move among the cells, stop at the edges, and choose one" {
  tab = open_mill(three_settings())
  tab.focus(cell_for("30 mesh at Setting 1"))
  for (key, pair) in [
    ("up", "30 mesh at Setting 1"),
    ("tab", "30 mesh at Fine"),
    ("down", "40 mesh at Fine"),
    ("end", "40 mesh at Coarse"),
    ("right", "40 mesh at Coarse"),
    ("down", "50 mesh at Coarse"),
    ("left", "50 mesh at Fine"),
    (each("enter", "space"), "50 mesh at Fine"),
  ] {
    tab.press(key)
    expect tab.is_focused(cell_for(pair))
  }

  expect tab.texts(css(".loop h2")) == ["The loop with 50 mesh at Fine"]
}

test "a full grid with the widest names fits a phone or a tablet, with nothing cut off" {
  var mill = full_mill()
  _ = mill.settings.rename(2, "W".repeat(24))
  _ = mill.rack.rename(1, "W".repeat(24))
  tab = open_mill(mill)
  for width in [320, 360, 768, 769] {
    tab.resize(width, 740)
    expect not tab.overflows_horizontally(css("html"))
    expect not tab.overflows_horizontally(css(".pair-table"))
    boxes = tab.bounding_boxes(css(".pair .badge"))
    expect boxes.size == 48 and boxes.all(box => box.x >= 0.0 and box.x + box.width <= F64(width))
  }
}
