import json
import ./example { example_mill }
import ./screen { woven_wire }

test "a second screen of the same kind gets a number" {
  var rack = Rack()
  for _ in 0..3 { _ = rack.add("60 mesh", woven_wire(250)) }
  expect rack.screens.map(screen => screen.name) == ["60 mesh", "60 mesh (2)", "60 mesh (3)"]
}

test "a full rack takes another screen once one has been removed" {
  var rack = Rack()
  for _ in 0..8 { _ = rack.add("Spare", woven_wire(250)) }
  expect rack.is_full()
  expect rack.add("Ninth", woven_wire(250)) is none
  rack.remove(3)
  expect rack.add("Ninth", woven_wire(250)) == 3
}

test "a screen can't take a blank name, or another's" {
  var rack = example_mill().rack
  expect not rack.rename(0, " ")
  expect not rack.rename(0, "40 mesh")
  expect rack.rename(0, "30 mesh")
  expect rack.rename(0, "Old brass")
  expect rack.find(0)?.name == "Old brass"
}

test "a saved mill reads back, unless it's been changed to break a rule" {
  text = json.encode(example_mill())
  expect json.try_decode<Mill>(text) == example_mill()
  expect json.try_decode<Mill>(text.replace("40 mesh", "30 mesh")) is none
  expect json.try_decode<Mill>(text.replace(`"share":7000`, `"share":97000`)) is none
}
