import unicode
import ./example { example_mill }

test "a second screen of the same kind gets a number" {
  var rack = Rack()
  for _ in 0..3 { _ = rack.add("60 mesh", woven_wire(250)) }
  expect rack.screens.map(screen => screen.name) == ["60 mesh", "60 mesh (2)", "60 mesh (3)"]
}

test "a full rack takes another screen once one has been removed" {
  var rack = Rack()
  for _ in 0..8 { _ = rack.add("Spare", woven_wire(250)) }
  expect rack.is_full()
  expect rack.add("Ninth", woven_wire(250)) is none
  rack.remove(3)
  expect rack.add("Ninth", woven_wire(250)) == 3
}

test "a screen can't take a blank name, or another's" {
  var rack = example_mill().rack
  expect not rack.rename(0, " ")
  expect not rack.rename(0, "40 mesh")
  expect rack.rename(0, "30 mesh")
  expect rack.rename(0, "Old brass")
  expect rack.find(0)?.name == "Old brass"
}

// The ways to write a name that a reader can't tell apart, or would take for the same.
type Gap = space | two_spaces | no_break | wide
data Spelling { gap: Gap, is_upper: Bool, is_decomposed: Bool, is_padded: Bool, is_marked: Bool }

fn Spelling.of(self, words: [Str]) -> Text {
  gap = [" ", "  ", "\u{a0}", "\u{3000}"][Int(@gap)]
  var name = words.join(gap)
  if @is_upper { name = unicode.upper(name) }
  if @is_decomposed { name = unicode.nfd(name) }
  if @is_padded { name = "{gap}{name}{gap}" }
  if @is_marked { name = "\u{200b}{name}\u{200e}" }
  name
}

test "names are the same just when they read the same" (first: Spelling, second: Spelling) {
  var rack = Rack()
  _ = rack.add(first.of(["très", "fin"]), woven_wire(250))
  _ = rack.add("Spare", woven_wire(250))
  expect not rack.rename(1, second.of(["très", "fin"]))
  expect not rack.rename(1, second.of([]))
  expect rack.rename(1, second.of(["tres", "fin"]))
  expect rack.rename(0, second.of(["très", "fin"]))
  expect rack.add(first.of(["très", "fin"]), woven_wire(250)) == 2
  expect rack.screens[2].name.ends_with(" (2)")
}
