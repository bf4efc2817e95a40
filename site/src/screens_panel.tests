import test_tabs { BrowserTab, css, open_tab, role }
import ./helpers { Column, column_of, enter, headline, open_mill, plain_mill }

with test_tabs

fn add_screen(tab: BrowserTab) {
  tab.click("Add screen")
  tab.type("Nearest US mesh", "100 mesh, 150 µm")
  tab.click("Add")
}

test "a tab puts its screen in the loop" {
  tab = open_mill(plain_mill())
  tab.click(role(:tab, "Silk"))
  expect tab.texts(css(".loop h2")) == ["The loop with Silk"]
  expect tab.is_visible("100 µm, 0.0% passes")
}

test "a new screen goes in the loop, and passes nothing wider than its opening" {
  tab = open_mill(plain_mill())
  add_screen(tab)
  expect tab.texts(css(".loop h2")) == ["The loop with 100 mesh"]
  expect tab.is_visible("150 µm, 0.0% passes")
}

test "the meshes from 4 to 325 are offered, and the finest overloads the example's grinder" {
  tab = open_tab("/")
  tab.click("Add screen")
  offered = tab.texts(css("dialog option"))
  expect (offered.size, offered[0], offered[27]) == (28, "4 mesh, 4750 µm", "325 mesh, 45 µm")
  expect tab.value("Nearest US mesh") == "60"
  tab.type("Nearest US mesh", "325 mesh, 45 µm")
  tab.click("Add")
  columns: List<Column> = [:screen, :verdict, :dust, :output, :passes, :aroma]
  expect columns.map(column => column_of(tab, column)[5])
    == ["325 mesh", "Overloads grinder", "100.0%", "8.8 kg/h", "20.38", "43.5%"]
  expect headline(tab) == "Use 40 mesh."
}

test "screens that are alike are each listed once, up to eight" {
  tab = open_mill(plain_mill())
  for _ in 0..4 { add_screen(tab) }
  expect column_of(tab, :screen).sorted().join(", ")
    == "100 mesh, 100 mesh (2), 100 mesh (3), 100 mesh (4), Brass, Punched, Silk, Steel"
  expect tab.is_disabled("8 screens at most")
}

test "a screen is renamed, but not to a blank or to another's name" {
  tab = open_mill(plain_mill())
  tab.click("Rename")
  tab.type("Name", " Brass ")
  expect tab.is_visible("Another screen has that name.") and tab.is_disabled("Save")
  tab.type("Name", " ")
  expect tab.is_disabled("Save")
  tab.type("Name", "New steel")
  tab.press("enter")
  expect column_of(tab, :screen) == ["New steel", "Brass", "Punched", "Silk"]
}

test "a screen can't take a name that only looks like another's, or looks blank" {
  tab = open_tab("/")
  tab.click("Rename")
  tab.type("Name", each("30  mesh", "30\u{a0}mesh", "30 Mesh", "\u{a0}", "\u{200b}"))
  expect tab.is_disabled("Save")
}

test "a name isn't given to the screen that another tab put in this one's place" {
  tab = open_mill(plain_mill())
  other = open_tab("/")
  tab.click("Rename")
  other.click("Remove")
  add_screen(other)
  enter(tab, "Name", "Old steel")
  expect column_of(other, :screen).sorted() == ["100 mesh", "Brass", "Punched", "Silk"]
}

test "whatever another tab does meanwhile, a dialog does as it offered or says why it can't" {
  tab = open_mill(plain_mill())
  other = open_tab("/")
  is_renaming = each(true, false)
  tab.click(if is_renaming { "Rename" } else { "Add screen" })
  if is_renaming { tab.type("Name", "Old steel") }

  (removes, adds) = (each(false, true), each(0, 1, 4))
  if removes { other.click("Remove") }
  for _ in 0..adds { add_screen(other) }

  before = column_of(other, :screen)
  button = if is_renaming { "Save" } else { "Add" }
  is_possible = if is_renaming { not removes } else { before.size < 8 }
  expect tab.is_enabled(button) == is_possible
  expect tab.count(css("dialog [role=alert]")) == if is_possible { 0 } else { 1 }
  if not is_possible { return }

  tab.click(button)
  after = if is_renaming {
    before.map(name => name.replace("Steel", "Old steel"))
  } else {
    before + ["60 mesh"]
  }

  expect column_of(other, :screen).sorted() == after.sorted()
}

test "every screen can be removed, and the page says what to do next" {
  tab = open_mill(plain_mill())
  tab.click("Remove")
  expect column_of(tab, :screen) == ["Brass", "Punched", "Silk"]
  for _ in 0..3 { tab.click("Remove") }
  expect tab.is_visible("Add a screen to close the loop.")
  add_screen(tab)
  expect column_of(tab, :screen) == ["100 mesh"]
}

test "Remove takes the screen that was showing, even if what was typed favors another" {
  tab = open_mill(plain_mill())
  tab.type("Fineness target", "70")
  expect tab.texts(css(".loop h2")) == ["The loop with Steel"]
  tab.click("Remove")
  expect column_of(tab, :screen) == ["Punched", "Brass", "Silk"]
}

test "whichever field makes another screen the best, a button acts on the one that was showing" {
  (field, typed) =
    each(("Fineness target", "70"), ("Finer than", "150"), ("Grinder capacity", "70"))
  (button, names) =
    each(("Remove", "Brass, Punched, Silk"), ("Rename", "Brass, Mine, Punched, Silk"))
  tab = open_mill(plain_mill())
  tab.type(field, typed)
  if each(false, true) { tab.tap(button) } else { tab.click(button) }
  if button == "Rename" { enter(tab, "Name", "Mine") }
  expect column_of(tab, :screen).sorted().join(", ") == names
  expect column_of(tab, :screen).first() != "Mine"
}
