import json
import ./helpers { three_settings }
import ./mill { Mill }

fn names(settings: Settings) -> Text { settings.all.map(it => it.name).join(", ") }

test "a copy goes last, with the lowest number whose name is free" {
  var settings = three_settings().settings
  _ = settings.rename(1, " SETTING  2")
  settings.remove(0)
  for _ in 0..2 { _ = settings.add_copy(2) }
  expect names(settings) == " SETTING  2, Coarse, Setting 1, Setting 3"
  expect settings.all.map(it => it.capacity) == [140.0, 240.0, 240.0, 240.0]
}

test "there are never more than six settings, or fewer than one" {
  var settings = three_settings().settings
  expect List.filled_by(4, _ => settings.add_copy(0)) == [3, 4, 5, none]
  for id in 0..6 { settings.remove(id) }
  expect names(settings) == "Setting 4"
}

test "saved settings read back, unless they've been changed to break a rule" {
  text = json.encode(three_settings())
  expect json.try_decode<Mill>(text) == three_settings()
  expect json.try_decode<Mill>(text.replace("Coarse", "Fine")) is none
  expect json.try_decode<Mill>(text.replace(`"id":2,"name":"Coarse"`, `"id":1,"name":"C"`)) is none
  expect json.try_decode<Settings>(`{"all":[]}`) is none
}
