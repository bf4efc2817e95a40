import test_tabs { css }
import ./example { example_mill }
import ./helpers {
  Column, column_of, curve_of, enter, headline, near_miss_mill, open_mill, plain_mill,
}
import ./mill { Mill }
import ./units { Percent, Rate }

with test_tabs

test "each column is under its own heading" {
  headings = open_mill(plain_mill()).texts(css(".comparison thead th"))
  for column in Column.all { expect headings[column.place - 1] == column.heading }
}

test "each screen is listed once, with the figures worked out by hand" {
  tab = open_mill(plain_mill())
  expect column_of(tab, :screen) == ["Steel", "Brass", "Punched", "Silk"]
  expect column_of(tab, :verdict)
    == ["Recommended", "Recommended", "Too coarse", "Overloads grinder"]
  expect column_of(tab, :fineness) == ["100.0%", "100.0%", "75.0%", "100.0%"]
  expect column_of(tab, :dust) == ["33.4%", "50.0%", "25.0%", "100.0%"]
  expect column_of(tab, :output) == ["112.5 kg/h", "75.0 kg/h", "150.0 kg/h", "37.5 kg/h"]
  expect column_of(tab, :load) == ["80.0 kg/h", "120.0 kg/h", "60.0 kg/h", "240.0 kg/h"]
  expect column_of(tab, :passes) == ["1.33", "2.00", "1.00", "4.00"]
  expect column_of(tab, :aroma) == ["87.1%", "81.8%", "90.0%", "69.2%"]
  expect tab.texts(css(".comparison .missed")) == ["75.0%", "240.0 kg/h"]
  expect tab.texts(css(".comparison .success")) == ["Recommended", "Recommended"]
}

test "a screen that misses both limits by a hair is seen to miss them" {
  tab = open_mill(near_miss_mill())
  columns: List<Column> = [:screen, :verdict, :fineness, :dust, :output, :load]
  expect columns.map(column => column_of(tab, column)[1])
    == ["Steel", "Too coarse, and overloads", "66.6%", "33.4%", "60.0 kg/h", "80.2 kg/h"]
  expect tab.texts(css(".comparison tbody tr:nth-child(2) .missed")) == ["66.6%", "80.2 kg/h"]
  expect tab.count(css(".comparison .success")) == 0
}

test "a verdict names every limit that's missed, and each such figure is marked" {
  (target, limit, capacity, verdict, marked) = each(
    (66.6, 33.4, 80.2, "Recommended", ""),
    (66.7, 33.4, 80.2, "Too coarse", "66.6%"),
    (66.6, 33.3, 80.2, "Too dusty", "33.4%"),
    (66.6, 33.4, 80.1, "Overloads grinder", "80.2 kg/h"),
    (66.7, 33.3, 80.2, "Too coarse, and too dusty", "66.6% 33.4%"),
    (66.7, 33.4, 80.1, "Too coarse, and overloads", "66.6% 80.2 kg/h"),
    (66.6, 33.3, 80.1, "Too dusty, and overloads", "33.4% 80.2 kg/h"),
    (66.7, 33.3, 80.1, "Too coarse, too dusty, and overloads", "66.6% 33.4% 80.2 kg/h"),
  )
  tab = open_mill(near_miss_mill())
  enter(tab, "Fineness target", "{target}")
  enter(tab, "Dust at most", "{limit}")
  enter(tab, "Grinder capacity", "{capacity}")
  tab.click("Put Steel in the loop")
  row = ".comparison tr:has([aria-current=true])"
  expect tab.texts(css("{row} .badge")) == [verdict]
  expect tab.texts(css("{row} .missed")).join(" ") == marked
  expect tab.texts(css(".loop .missed")).has("33.4% dust") == (limit == 33.3)
}

test "the example's dust is rounded up" {
  tab = open_mill(example_mill())
  expect column_of(tab, :screen)[..3] == ["40 mesh", "50 mesh", "30 mesh"]
  expect column_of(tab, :dust)[..3] == ["9.3%", "11.7%", "8.0%"]
}

// Reads "1,180.1 kg/h" or "93.3%" as a count of tenths.
fn tenths_in(cell: Str) -> Int {
  digits = cell.bytes.filter(byte => byte.is_digit())
  digits.utf8()?.to_int() else panic("{cell} is a figure")
}

test "whatever the job, each verdict and the advice follow from the figures that are shown" (
  job: Job,
  capacity: Rate,
  loss: Percent,
) {
  set_time_limit(120s)
  var mill = Mill { ..example_mill(), job }
  mill.settings.set_capacity(0, capacity)
  mill.settings.set_aroma_loss(0, loss)
  tab = open_mill(mill)
  names = column_of(tab, :screen)
  expect names.sorted() == ["30 mesh", "40 mesh", "50 mesh", "60 mesh", "80 mesh"]

  (finenesses, outputs, loads) =
    (column_of(tab, :fineness), column_of(tab, :output), column_of(tab, :load))
  dusts = column_of(tab, :dust)
  var will_do = List<Text>()
  for row, verdict in column_of(tab, :verdict) {
    is_fine = tenths_in(finenesses[row]) >= job.target_share.units
    fits = tenths_in(loads[row]) <= capacity.units
    expect (tenths_in(outputs[row]) >= job.feed.units) == fits
    is_dusty = job.dust_limit is some(limit) and tenths_in(dusts[row]) > limit.units
    expect (verdict == "Recommended") == (is_fine and fits and not is_dusty)
    expect verdict.contains("oo dusty") == is_dusty
    expect verdict.contains("Too coarse") == not is_fine
    expect verdict.contains("verloads") == not fits
    if verdict == "Recommended" { will_do.push(names[row]) }
  }

  // The lower a mesh's number, the more it passes.
  advice = if will_do.min() is some(name) { "Use {name}." } else { "No screen does this job." }
  expect headline(tab) == advice
  expect tab.count(css(".advice.is-good")) == min(will_do.size, 1)
}

test "each field of the job changes the comparison, and is kept" {
  tab = open_mill(plain_mill())
  enter(tab, "Feed", "30")
  enter(tab, "Grinder capacity", "59.9")
  enter(tab, "Fineness target", "66.6")
  enter(tab, "Finer than", "150")
  enter(tab, "Dust is finer than", "15")
  enter(tab, "Aroma lost per pass", "50")
  tab.reload()
  expect column_of(tab, :screen) == ["Steel", "Punched", "Brass", "Silk"]
  expect column_of(tab, :verdict)
    == ["Recommended", "Too coarse", "Overloads grinder", "Overloads grinder"]
  expect column_of(tab, :fineness) == ["66.6%", "50.0%", "100.0%", "100.0%"]
  expect column_of(tab, :dust) == ["0.0%", "0.0%", "0.0%", "0.0%"]
  expect column_of(tab, :load) == ["40.0 kg/h", "30.0 kg/h", "60.0 kg/h", "120.0 kg/h"]
  expect column_of(tab, :aroma) == ["42.9%", "50.0%", "33.3%", "20.0%"]
}

test "the aroma follows from the tenths of the loss too" {
  tab = open_mill(example_mill())
  enter(tab, "Aroma lost per pass", "6.9")
  expect column_of(tab, :screen) == ["40 mesh", "50 mesh", "30 mesh", "60 mesh", "80 mesh"]
  expect column_of(tab, :aroma) == ["90.9%", "88.8%", "92.1%", "87.1%", "82.5%"]
  expect tab.texts(css(".passes strong")) == ["1.35 times", "90.9%"]
}

test "a feed that makes no sense changes nothing" {
  tab = open_mill(plain_mill())
  enter(tab, "Feed", each("", "0", "-5", "lots", "999999"))
  expect column_of(tab, :load) == ["80.0 kg/h", "120.0 kg/h", "60.0 kg/h", "240.0 kg/h"]
}

test "a screen that passes nothing is listed without figures" {
  var mill = plain_mill()
  mill.rack.reshape(0, curve_of([(10, 100), (20, 100)]))
  tab = open_mill(mill)
  expect column_of(tab, :verdict).last() == "Nothing passes"
  expect column_of(tab, :passes) == ["1.33", "2.00", "1.00", "–"]
}

test "a heading sorts the screens" {
  tab = open_mill(plain_mill())
  tab.click("Dust")
  expect column_of(tab, :screen) == ["Punched", "Steel", "Brass", "Silk"]
}
