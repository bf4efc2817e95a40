import json
import test_tabs { BrowserTab, css, open_tab }
import ./curve { Curve, Point }
import ./example { example_mill }
import ./job { Job }
import ./mill { Mill, Rack }
import ./setting { Settings }
import ./units { one_percent }

// Makes a curve from sizes and whole percents.
pub fn curve_of(pairs: [(Int, Int)]) -> Curve {
  Curve(pairs.map(((size, percent)) => Point { size, share: percent * one_percent }))
}

// Makes a curve from any points at all, as someone would by adding each and dragging it.
pub fn dragged_through(points: [Point]) -> Curve {
  var curve = curve_of([(100, 20), (400, 80)])
  for point in points {
    index = curve.add(point.size)
    curve.move(index, point)
  }

  curve
}

// A mill whose figures can be worked out by hand. Its grinder makes four narrow sizes in equal
// parts, near 25, 125, 225 and 425 µm, and each screen cuts sharply between two of them.
pub fn plain_mill() -> Mill {
  var rack = Rack()
  for (name, cut) in [("Silk", 100), ("Brass", 200), ("Steel", 300), ("Punched", 500)] {
    _ = rack.add(name, curve_of([(cut - 10, 0), (cut, 100)]))
  }

  grind =
    curve_of([(20, 0), (30, 25), (120, 25), (130, 50), (220, 50), (230, 75), (420, 75), (430, 100)])
  Mill {
    settings: Settings(example_mill().settings.all[0].sieve_test, grind, 150.0, 10.0),
    rack,
    job: Job { feed: 60.0, target_share: 90.0, target_size: 250, dust_size: 45 },
  }
}

// Here Steel misses both limits by a hair. It bags 66.67% under the target's size, and loads the
// grinder with 80.13 kg/h, which leaves it a top output of 60.08 kg/h.
pub fn near_miss_mill() -> Mill {
  var mill = plain_mill()
  mill.settings.set_capacity(0, 80.1)
  mill.job = Job { ..mill.job, feed: 60.1, target_share: 66.7, target_size: 150 }
  mill
}

pub fn open_mill(mill: Mill) -> BrowserTab {
  tab = open_tab("/")
  tab.store(:local, "mill", json.encode(mill))
  tab.reload()
  tab
}

pub fn enter(tab: BrowserTab, field: Str, text: Str) {
  tab.type(field, text)
  tab.press("enter")
}

// The text down one column of the comparison, counting from 1.
pub fn column_of(tab: BrowserTab, number: Int) -> List<Text> {
  tab.texts(css(".comparison tbody tr > :nth-child({number})"))
}
