import json
import test_tabs { BrowserTab, css, open_tab }
import ./curve { Curve, Point }
import ./example { example_mill }
import ./job { Job }
import ./mill { Mill }
import ./pasting
import ./screen { Rack, woven_wire }
import ./setting { Settings }
import ./units { Percent, Rate, one_percent }

// Makes a curve from sizes and whole percents.
pub fn curve_of(pairs: [(Int, Int)]) -> Curve {
  Curve(pairs.map(((size, percent)) => Point { size, share: percent * one_percent }))
}

// Makes a curve from any points at all, as someone would by adding each and dragging it.
pub fn dragged_through(points: [Point]) -> Curve {
  var curve = curve_of([(100, 20), (400, 80)])
  for point in points {
    index = curve.add(point.size)
    curve.move(index, point)
  }

  curve
}

// A mill whose figures can be worked out by hand. Its grinder makes four narrow sizes in equal
// parts, near 25, 125, 225 and 425 µm, and each screen cuts sharply between two of them.
pub fn plain_mill() -> Mill {
  var rack = Rack()
  for (name, cut) in [("Silk", 100), ("Brass", 200), ("Steel", 300), ("Punched", 500)] {
    _ = rack.add(name, curve_of([(cut - 10, 0), (cut, 100)]))
  }

  grind =
    curve_of([(20, 0), (30, 25), (120, 25), (130, 50), (220, 50), (230, 75), (420, 75), (430, 100)])
  Mill {
    settings: Settings(example_mill().settings.all[0].sieve_test, grind, 150.0, 10.0),
    rack,
    job: Job { feed: 60.0, target_share: 90.0, target_size: 250, dust_size: 45 },
  }
}

// The plain mill, with a screen for each of these sizes, which is named for it and cuts there.
pub fn cutting_at(sizes: [Int], capacity: Rate = 120.0) -> Mill {
  var mill = Mill { ..plain_mill(), rack: Rack() }
  mill.settings.set_capacity(0, capacity)
  for size in sizes {
    _ = mill.rack.add("{size}", curve_of([(size - 1, 0), (size, 100)]))
  }

  mill
}

// These pass none, a quarter, all, half and three quarters of the plain mill's powder.
pub const five_cuts: List<Int> = [15, 100, 500, 200, 300]

// Here Steel misses both limits by a hair. It bags 66.67% under the target's size, and loads the
// grinder with 80.13 kg/h, which leaves it a top output of 60.08 kg/h.
pub fn near_miss_mill() -> Mill {
  var mill = plain_mill()
  mill.settings.set_capacity(0, 80.1)
  mill.job = Job { ..mill.job, feed: 60.1, target_share: 66.7, target_size: 150 }
  mill
}

pub const fine_weights = "600 2\n425 8\n300 16\n212 28\n150 36\n90 48\n45 38\npan 24"

pub const coarse_weights =
  "1180 2\n850 8\n600 18\n425 26\n300 32\n212 32\n150 28\n90 28\n45 18\npan 8"

// The example, with the settings Fine and Coarse after its own. Their ids are 1 and 2.
pub fn three_settings() -> Mill {
  var mill = example_mill()
  add_setting(edit mill, "Fine", fine_weights, 140.0, 9.0)
  add_setting(edit mill, "Coarse", coarse_weights, 240.0, 3.0)
  mill
}

// Six settings and eight screens, whose verdicts include the longest.
pub fn full_mill() -> Mill {
  var mill = three_settings()
  for id in 0..3 { _ = mill.settings.add_copy(id) }
  for (mesh, opening) in [(20, 850), (35, 500), (100, 150)] {
    _ = mill.rack.add("{mesh} mesh", woven_wire(opening))
  }

  mill.settings.set_capacity(4, 90.0)
  mill.job.dust_limit = 9.0
  mill
}

fn add_setting(edit mill: Mill, name: Str, weights: Str, capacity: Rate, loss: Percent) {
  id = mill.settings.add_copy(0) else panic("there's room")
  _ = mill.settings.rename(id, name)
  mill.settings.use_test(id, pasting.read(weights) catch _ { panic("the weights can be read") })
  mill.settings.set_capacity(id, capacity)
  mill.settings.set_aroma_loss(id, loss)
}

pub fn open_mill(mill: Mill) -> BrowserTab {
  tab = open_tab("/")
  tab.store(:local, "mill", json.encode(mill))
  tab.reload()
  tab
}

pub fn enter(tab: BrowserTab, field: Str, text: Str) {
  tab.type(field, text)
  tab.press("enter")
}

// The columns of "Screens compared", whose places count from the left.
pub table Column | place: Int | heading: Str {
  screen         | 1          | "Screen"
  verdict        | 2          | "Verdict"
  fineness       | 3          | "Fineness"
  dust           | 4          | "Dust"
  output         | 5          | "Top output"
  load           | 6          | "Grinder load"
  passes         | 7          | "Average passes"
  aroma          | 8          | "Aroma kept"
}

pub fn column_of(tab: BrowserTab, column: Column) -> List<Text> {
  tab.texts(css(".comparison tbody tr > :nth-child({column.place})"))
}

// All that the banner says, apart from its button.
pub fn banner(tab: BrowserTab) -> Text { tab.texts(css(".advice p")).join("") }

// Just the banner's first sentence, which is in bold.
pub fn headline(tab: BrowserTab) -> Text {
  [text] = tab.texts(css(".advice strong")) else panic("the banner has one headline")
  text
}

pub fn use_weights(tab: BrowserTab, weights: Str) {
  tab.click("Paste sieve weights")
  tab.paste("Openings and weights", weights)
  tab.click("Use these weights")
}

pub fn shown_setting(tab: BrowserTab) -> Text {
  tab.texts(css(".grinder [role=tab][aria-selected=true]")).join("")
}

pub fn saved_mill(tab: BrowserTab) -> Mill {
  json.try_decode<Mill>(tab.stored(:local, "mill") else "") else panic("a mill is saved")
}
