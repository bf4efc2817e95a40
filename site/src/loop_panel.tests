import test_tabs { BrowserTab, css }
import ./helpers { curve_of, near_miss_mill, open_mill, plain_mill }

with test_tabs

fn stream_widths(tab: BrowserTab) -> List<F64> {
  ["fed", "ground", "returned", "bagged"].map(kind => {
    width = tab.attribute(css(".{kind} .stream"), "stroke-width")?.to_float()
    (width else panic("each stream has a width")).round_to(3)
  })
}

test "the loop starts with the best screen, and shows where the weight goes" {
  tab = open_mill(plain_mill())
  expect tab.texts(css(".loop h2")) == ["The loop with Steel"]
  expect tab.texts(css(".returning")) == ["20.0 kg/h goes around again"]
  expect tab.texts(css(".stations dt + dd")) == ["60.0 kg/h", "80.0 kg/h", "75.0%", "60.0 kg/h"]
  expect stream_widths(tab) == [30.0, 40.0, 10.0, 30.0]
  expect tab.count(css(".loop .missed, .overloaded, .caution")) == 0
}

test "a fine screen sends most of the powder around again, and overloads the grinder" {
  tab = open_mill(plain_mill())
  tab.click("Put Silk in the loop")
  expect tab.texts(css(".returning")) == ["180.0 kg/h goes around again"]
  expect tab.texts(css(".loop .missed dd")) == ["240.0 kg/h", "limit 150.0 kg/h"]
  expect stream_widths(tab) == [14.0, 56.0, 42.0, 14.0]
  expect tab.count(css(".overloaded")) == 1
  expect tab.is_visible("The grinder can't carry this balance. It can bag 37.5 kg/h at most.")
}

test "a coarse screen returns nothing, and misses the target" {
  tab = open_mill(plain_mill())
  tab.click("Put Punched in the loop")
  expect stream_widths(tab) == [30.0, 30.0, 0.0, 30.0]
  expect tab.texts(css(".loop .missed")) == ["75.0% fine"]
}

test "a near miss is rounded to the safe side, and the weights that are shown still add up" {
  tab = open_mill(near_miss_mill())
  tab.click("Put Steel in the loop")
  expect tab.texts(css(".stations dt + dd")) == ["60.1 kg/h", "80.2 kg/h", "75.0%", "60.1 kg/h"]
  expect tab.texts(css(".returning strong")) == ["20.1 kg/h"]
  expect tab.texts(css(".loop dd.missed")) == ["66.6% fine"]
  expect tab.is_visible("The grinder can't carry this balance. It can bag 60.0 kg/h at most.")
}

test "the bag is split by how often it was ground" {
  tab = open_mill(plain_mill())
  tab.click("Put Brass in the loop")
  expect tab.texts(css(".passes strong")) == ["2.00 times", "81.8%"]
  expect tab.texts(css(".passes li"))[..3] == ["Once: 50.0%", "Twice: 25.0%", "3 times: 12.5%"]
  expect tab.attribute(css(".bar .pass-1"), "style")?.contains("25") == true
}

test "a screen that passes nothing has no balance to draw" {
  var mill = plain_mill()
  mill.rack.reshape(0, curve_of([(10, 100), (20, 100)]))
  tab = open_mill(mill)
  tab.click("Put Silk in the loop")
  expect tab.has_text(css(".loop"), "never balances")
  expect tab.count(css(".stream")) == 0
  expect not tab.has_text(css(".loop"), "the bag gets just as much as is fed")
}

test "the bag is said to get the feed just when the grinder can carry the balance" {
  (name, verdict, is_carried) = each(
    ("Steel", "Recommended", true),
    ("Punched", "Too coarse", true),
    ("Brass", "Overloads grinder", false),
    ("Silk", "Nothing passes", false),
  )
  var mill = plain_mill()
  mill.job.capacity = 100.0
  mill.rack.reshape(0, curve_of([(10, 100), (20, 100)]))
  tab = open_mill(mill)
  tab.click("Put {name} in the loop")
  expect tab.texts(css("tr:has([aria-current=true]) .badge")) == [verdict]
  expect tab.has_text(css(".loop"), "the bag gets just as much as is fed") == is_carried
}
