import test_tabs { BrowserTab, css }
import ./curve { Curve, Point }
import ./helpers { column_of, curve_of, enter, near_miss_mill, open_mill, plain_mill }
import ./mill { Mill }
import ./screen { Rack }
import ./units { whole }

with test_tabs

fn stream_widths(tab: BrowserTab) -> List<F64> {
  ["fed", "ground", "returned", "bagged"].map(kind => {
    width = tab.attribute(css(".{kind} .stream"), "stroke-width")?.to_float()
    (width else panic("each stream has a width")).round_to(3)
  })
}

test "the loop starts with the best screen, and shows where the weight goes" {
  tab = open_mill(plain_mill())
  expect tab.texts(css(".loop h2")) == ["The loop with Steel"]
  expect tab.texts(css(".returning")) == ["20.0 kg/h goes around again"]
  expect tab.texts(css(".stations dt + dd")) == ["60.0 kg/h", "80.0 kg/h", "75.0%", "60.0 kg/h"]
  expect stream_widths(tab) == [30.0, 40.0, 10.0, 30.0]
  expect tab.count(css(".loop .missed, .overloaded, .caution")) == 0
}

test "a fine screen sends most of the powder around again, and overloads the grinder" {
  tab = open_mill(plain_mill())
  tab.click("Put Silk in the loop")
  expect tab.texts(css(".returning")) == ["180.0 kg/h goes around again"]
  expect tab.texts(css(".loop .missed dd")) == ["240.0 kg/h", "limit 150.0 kg/h"]
  expect stream_widths(tab) == [14.0, 56.0, 42.0, 14.0]
  expect tab.count(css(".overloaded")) == 1
  expect tab.is_visible("The grinder can't carry this balance. It can bag 37.5 kg/h at most.")
}

test "a coarse screen returns nothing, and misses the target" {
  tab = open_mill(plain_mill())
  tab.click("Put Punched in the loop")
  expect stream_widths(tab) == [30.0, 30.0, 0.0, 30.0]
  expect tab.texts(css(".loop .missed")) == ["75.0% fine"]
}

test "a near miss is rounded to the safe side, and the weights that are shown still add up" {
  tab = open_mill(near_miss_mill())
  tab.click("Put Steel in the loop")
  expect tab.texts(css(".stations dt + dd")) == ["60.1 kg/h", "80.2 kg/h", "75.0%", "60.1 kg/h"]
  expect tab.texts(css(".returning strong")) == ["20.1 kg/h"]
  expect tab.texts(css(".loop dd.missed")) == ["66.6% fine"]
  expect tab.is_visible("The grinder can't carry this balance. It can bag 60.0 kg/h at most.")
}

test "the bag is split by how often it was ground" {
  tab = open_mill(plain_mill())
  tab.click("Put Brass in the loop")
  expect tab.texts(css(".passes strong")) == ["2.00 times", "81.8%"]
  expect tab.texts(css(".passes li"))[..3] == ["Once: 50.0%", "Twice: 25.0%", "3 times: 12.5%"]
  expect tab.attribute(css(".bar .pass-1"), "style")?.contains("25") == true
}

test "the loop and the table both show the passes and aroma of odd shares and losses" {
  // These were worked out in exact fractions, for a screen that passes the same share of each size.
  (share, loss, times, aroma, parts) = each(
    (7, "0", "14285.71", "100.0%", ["0.0%", "0.0%", "0.0%", "0.0%", "100.0%"]),
    (130, "0.1", "769.23", "56.5%", ["0.1%", "0.1%", "0.1%", "0.1%", "99.5%"]),
    (3271, "0.7", "30.57", "82.3%", ["3.3%", "3.2%", "3.1%", "3.0%", "87.5%"]),
    (38_460, "12.3", "2.60", "73.3%", ["38.5%", "23.7%", "14.6%", "9.0%", "14.3%"]),
    (81_234, "57.9", "1.23", "37.1%", ["81.2%", "15.2%", "2.9%", "0.5%", "0.1%"]),
    (99_870, "99.9", "1.00", "0.1%", ["99.9%", "0.1%", "0.0%", "0.0%", "0.0%"]),
  )
  var mill = Mill { ..plain_mill(), rack: Rack() }
  _ = mill.rack.add("Even", Curve([10, 5000].map(size => Point { size, share: whole - share })))
  tab = open_mill(mill)
  enter(tab, "Aroma lost per pass", loss)
  expect tab.texts(css(".passes strong")) == ["{times} times", aroma]
  expect column_of(tab, :passes) == [times] and column_of(tab, :aroma) == [aroma]
  names = ["Once", "Twice", "3 times", "4 times", "5 or more"]
  expect tab.texts(css(".passes li")) == List.filled_by(5, at => "{names[at]}: {parts[at]}")
}

test "a screen that passes nothing has no balance to draw" {
  var mill = plain_mill()
  mill.rack.reshape(0, curve_of([(10, 100), (20, 100)]))
  tab = open_mill(mill)
  tab.click("Put Silk in the loop")
  expect tab.has_text(css(".loop"), "never balances")
  expect tab.count(css(".stream")) == 0
  expect not tab.has_text(css(".loop"), "the bag gets just as much as is fed")
}

test "the bag is said to get the feed just when the grinder can carry the balance" {
  (name, verdict, is_carried) = each(
    ("Steel", "Recommended", true),
    ("Punched", "Too coarse", true),
    ("Brass", "Overloads grinder", false),
    ("Silk", "Nothing passes", false),
  )
  var mill = plain_mill()
  mill.settings.set_capacity(0, 100.0)
  mill.rack.reshape(0, curve_of([(10, 100), (20, 100)]))
  tab = open_mill(mill)
  tab.click("Put {name} in the loop")
  expect tab.texts(css("tr:has([aria-current=true]) .badge")) == [verdict]
  expect tab.has_text(css(".loop"), "the bag gets just as much as is fed") == is_carried
}
