import test_tabs { BrowserTab, css, open_tab, role }
import ./helpers {
  coarse_weights, column_of, enter, fine_weights, open_mill, saved_mill, shown_setting,
  three_settings, use_weights,
}

with test_tabs

fn setting_names(tab: BrowserTab) -> List<Text> { tab.texts(css(".grinder [role=tab]")) }

fn rename(tab: BrowserTab, name: Str) {
  tab.click("Rename setting")
  enter(tab, "Name", name)
}

test "the only setting can't be removed, and copies can be added up to six" {
  tab = open_tab("/")
  expect setting_names(tab) == ["Setting 1"] and tab.is_disabled("Remove setting")
  for number in 2..=6 {
    tab.click("Add setting")
    expect shown_setting(tab) == "Setting {number}"
  }

  expect tab.is_disabled("6 settings at most") and tab.is_enabled("Remove setting")
}

test "a setting can't take a name that reads as another's, or as a blank" {
  tab = open_tab("/")
  tab.click("Add setting")
  tab.click("Rename setting")
  tab.type("Name", " setting  1")
  expect tab.is_visible("Another setting has that name.") and tab.is_disabled("Save")
  tab.type("Name", "\u{200b}")
  expect tab.is_disabled("Save")
  enter(tab, "Name", " 40 mesh ")
  expect saved_mill(tab).settings.all.map(it => it.name) == ["Setting 1", "40 mesh"]
}

test "the three settings can be entered on the page" {
  tab = open_tab("/")
  for (name, weights, capacity, loss) in [
    ("Fine", fine_weights, "140", "9"),
    ("Coarse", coarse_weights, "240", "3"),
  ] {
    tab.click("Add setting")
    rename(tab, name)
    use_weights(tab, weights)
    enter(tab, "Grinder capacity", capacity)
    enter(tab, "Aroma lost per pass", loss)
    expect tab.texts(css(".grinder .hint strong")) == [name]
    expect tab.texts(css(".comparison h2")) == ["Screens compared at {name}"]
  }

  expect saved_mill(tab) == three_settings()
}

test "each control changes just the shown setting, in one step that can be undone" {
  var mill = three_settings()
  mill.settings.reshape(1, mill.settings.all[0].grind)
  tab = open_mill(mill)
  tab.click(role(:tab, "Fine"))
  match each("paste", "key", "name", "Match the test", "Grinder capacity", "Aroma lost per pass") {
    "paste" => use_weights(tab, coarse_weights)
    "key" => tab.press_in("300 µm, 73.0% finer", "up")
    "name" => rename(tab, "Finer")
    "Match the test" => tab.click("Match the test")
    field => enter(tab, field, "50")
  }

  changed = saved_mill(tab)
  expect List.filled_by(3, at => changed.settings.all[at] == mill.settings.all[at])
    == [true, false, true]
  expect changed.rack == mill.rack and changed.job == mill.job
  tab.click("Undo")
  expect saved_mill(tab) == mill
}

test "what's being typed goes to the setting that it was typed for" {
  tab = open_mill(three_settings())
  tab.click(role(:tab, "Fine"))
  tab.type("Grinder capacity", "111")
  (target, shown, capacities) = each(
    (role(:tab, "Coarse"), "240.0", "180.0 111.0 240.0"),
    (role(:button, "Add setting"), "111.0", "180.0 111.0 240.0 111.0"),
  )
  if each(false, true) { tab.tap(target) } else { tab.click(target) }
  expect saved_mill(tab).settings.all.map(it => "{it.capacity}").join(" ") == capacities
  expect tab.value("Grinder capacity") == shown
}

test "a dialog won't act on a setting that another tab has taken away" {
  tab = open_mill(three_settings())
  other = open_tab("/")
  for either in [tab, other] { either.click(role(:tab, "Fine")) }
  (opener, field, button) = each(
    ("Paste sieve weights", "Openings and weights", "Use these weights"),
    ("Rename setting", "Name", "Save"),
  )
  tab.click(opener)
  tab.type(field, if field == "Name" { "Finer" } else { coarse_weights })
  expect tab.is_enabled(button)

  other.click("Remove setting")
  if each(false, true) { other.click("Add setting") }
  expect tab.is_disabled(button)
  expect tab.is_visible("Another tab has removed or renamed this setting.")
}

test "the chart draws the other settings' lines behind the shown one" {
  tab = open_mill(three_settings())
  lines = setting_names(tab).map(name => {
    tab.click(role(:tab, name))
    tab.attribute(css(".grinder .line"), "d")
  })

  expect tab.count(css(".grinder .other")) == 2 and lines[0] != lines[1]
  expect [2, 3].map(at => tab.attribute(css(".grinder .other:nth-child({at})"), "d")) == lines[..2]
}
