import json
import test_tabs { BrowserTab, css, open_tab, role }
import ./helpers { column_of, enter, headline, open_mill, plain_mill }
import ./mill { Mill }

with test_tabs

test "the page opens with an example that has an answer" {
  tab = open_tab("/")
  expect headline(tab) == "Use 40 mesh."
  expect column_of(tab, :screen) == ["40 mesh", "50 mesh", "30 mesh", "60 mesh", "80 mesh"]
}

test "changes are undone and redone in order, by button or by key" {
  tab = open_mill(plain_mill())
  enter(tab, "Feed", "30")
  tab.click("Remove")
  tab.press("ctrl+z")
  expect (column_of(tab, :screen).size, tab.value("Feed")) == (4, "30")
  tab.click("Undo")
  expect tab.value("Feed") == "60.0" and tab.is_disabled("Undo")
  tab.click("Redo")
  tab.press("ctrl+shift+z")
  expect (column_of(tab, :screen).size, tab.value("Feed")) == (3, "30.0")
}

test "the last 1,000 changes can be undone, and no more" {
  set_time_limit(300s)
  tab = open_tab("/")
  for feed in 101..=1101 { enter(tab, "Feed", "{feed}") }
  for _ in 0..1000 { tab.click("Undo") }
  expect tab.value("Feed") == "101.0" and tab.is_disabled("Undo")
}

test "going back to the example asks first, and can be undone" {
  tab = open_mill(plain_mill())
  tab.click("Back to the example")
  tab.click("Cancel")
  expect column_of(tab, :screen).first() == "Steel"
  tab.click("Back to the example")
  tab.click("Replace")
  expect column_of(tab, :screen).first() == "40 mesh"
  tab.click("Undo")
  expect column_of(tab, :screen).first() == "Steel"
}

test "two tabs share one mill, and neither can undo the other's work" {
  first = open_mill(plain_mill())
  second = open_tab("/")
  enter(first, "Feed", "30")
  second.click("Remove")
  expect second.value("Feed") == "30.0"
  expect column_of(first, :screen).size == 3 and first.is_disabled("Undo")
}

// Another tab renames Silk, and this one doesn't hear of it.
fn miss_a_change(tab: BrowserTab) {
  var other = plain_mill()
  _ = other.rack.rename(0, "Nylon")
  tab.store(:local, "mill", json.encode(other), is_heard: false)
}

test "a tab that missed another's work doesn't save over it" {
  tab = open_mill(plain_mill())
  miss_a_change(tab)
  enter(tab, "Feed", "30")
  tab.reload()
  expect column_of(tab, :screen).has("Nylon") and tab.value("Feed") == "30.0"
}

test "no kind of change erases work that its tab had missed" {
  tab = open_mill(plain_mill())
  for feed in ["30", "40"] { enter(tab, "Feed", feed) }
  tab.click("Undo")
  miss_a_change(tab)
  match each("Undo", "Redo", "Remove", "Match the test", "a key") {
    "a key" => tab.press_in("30 µm, 25.0% finer", "up")
    button => tab.click(button)
  }

  tab.reload()
  expect column_of(tab, :screen).has("Nylon")
}

test "a tab catches up when it's shown again" {
  tab = open_mill(plain_mill())
  tab.hide()
  miss_a_change(tab)
  tab.show()
  expect column_of(tab, :screen).has("Nylon")
}

fn has_notice(tab: BrowserTab) -> Bool {
  tab.texts(role(:alert))
    .has("Your saved mill couldn't be read. This is the example, not your mill.")
}

test "a saved mill that can't be read gives way to the example, with a notice until one is saved" {
  tab = open_tab("/")
  expect not has_notice(tab)
  tab.store(:local, "mill", "[1, 2")
  for _ in 0..2 {
    tab.reload()
    expect column_of(tab, :screen).first() == "40 mesh" and has_notice(tab)
  }

  expect tab.count(css("[role=alert] + .advice")) == 1
  enter(tab, "Feed", "90")
  expect not has_notice(tab)
  tab.reload()
  expect tab.value("Feed") == "90.0" and not has_notice(tab)
}

test "every kind of unreadable save brings the notice, and a readable one doesn't" {
  readable = json.encode(plain_mill())
  tab = open_mill(plain_mill())
  expect not has_notice(tab)

  // The last three are a whole mill but for a missing field, a range and a claim.
  for text in [
    "",
    "null",
    "\{}",
    readable[..readable.size - 1],
    readable.replace("\"feed\"", "\"food\""),
    readable.replace("\"dust_size\":45", "\"dust_size\":1"),
    readable.replace("Brass", "Steel"),
  ] {
    tab.store(:local, "mill", text)
    tab.reload()
    expect column_of(tab, :screen).first() == "40 mesh" and has_notice(tab)
  }
}

fn is_save_readable(tab: BrowserTab) -> Bool {
  tab.stored(:local, "mill") is some(text) and json.try_decode<Mill>(text) is not none
}

test "whatever is done, each tab has the notice until a readable mill is saved" {
  first = open_tab("/")
  first.store(:local, "mill", "[1, 2")
  second = open_tab("/")
  is_full = each(false, true)
  second.set_storage_full(is_full)
  step = each("a feed", "a screen", "a click", "the example", "a reload")
  match step {
    "a feed" => enter(second, "Feed", "90")
    "a screen" => second.click("Remove")
    "a click" => second.click("300 µm, 73.0% finer")
    "a reload" => second.reload()
    else => {
      second.click("Back to the example")
      second.click("Replace")
    }
  }

  is_changed = step is "a feed" | "a screen"
  is_saved = is_changed and not is_full
  expect is_save_readable(second) == is_saved
  expect has_notice(first) == not is_saved and has_notice(second) == not is_saved

  second.set_storage_full(false)
  enter(first, "Feed", "80")
  expect is_save_readable(first) and not has_notice(first)

  // A tab keeps a change that it couldn't save, so it's still showing the example.
  is_behind = is_changed and is_full
  expect has_notice(second) == is_behind and (second.value("Feed") != "80.0") == is_behind
}

test "a tab that still has the miller's own mill doesn't call it the example" {
  tab = open_tab("/")
  tab.store(:local, "mill", "[1, 2")
  tab.click("300 µm, 73.0% finer")
  match each("this tab", "another tab") {
    "this tab" => enter(tab, "Feed", "60")
    else => tab.store(:local, "mill", json.encode(plain_mill()))
  }

  tab.store(:local, "mill", "[1, 2")
  expect tab.value("Feed").to_float() == 60.0 and not has_notice(tab)
  tab.reload()
  expect tab.value("Feed") == "100.0" and has_notice(tab)
}

test "the page still works when nothing can be saved" {
  tab = open_mill(plain_mill())
  tab.set_storage_full(true)
  enter(tab, "Feed", "30")
  expect column_of(tab, :load).first() == "40.0 kg/h"

  // Catching up with what's saved mustn't drop the changes that couldn't be.
  tab.hide()
  tab.show()
  tab.click("Remove")
  expect column_of(tab, :load) == ["60.0 kg/h", "120.0 kg/h", "30.0 kg/h"]
  tab.click("Undo")
  expect column_of(tab, :load) == ["40.0 kg/h", "60.0 kg/h", "120.0 kg/h", "30.0 kg/h"]
}

test "a tab whose save failed doesn't later save over another's work" {
  tab = open_tab("/")
  tab.store(:local, "mill", each(json.encode(plain_mill()), "[1, 2"))
  tab.set_storage_full(true)
  enter(tab, "Feed", "30")
  tab.set_storage_full(false)

  var other = plain_mill()
  _ = other.rack.rename(0, "Nylon")
  tab.store(:local, "mill", json.encode(other))
  button = each("Remove", "Undo")
  tab.click(button)
  if button == "Remove" {
    expect tab.has_text(css("body"), "Your changes couldn't be saved")
  }

  tab.reload()
  expect column_of(tab, :screen).has("Nylon")
}

test "the page fits a phone" {
  tab = open_tab("/")
  tab.resize(360, 740)
  expect not tab.overflows_horizontally(css("html"))
}

test "the page fits a phone with the widest name that a screen can have" {
  var mill = plain_mill()
  _ = mill.rack.rename(2, "W".repeat(24))

  // The advice names that screen both when it's the best and when it needs a slower feed.
  mill.settings.set_capacity(0, each(150.0, 70.0))
  tab = open_mill(mill)
  tab.resize(360, 740)
  expect not tab.overflows_horizontally(css("html"))
}

test "random use never breaks the page" {
  set_time_limit(120s)
  tab = open_tab("/")
  tab.run_random_steps(150)
}
