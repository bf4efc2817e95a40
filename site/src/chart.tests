import test_tabs { BoundingBox, BrowserTab, css, open_tab }
import ./example { example_mill }
import ./helpers { open_mill, plain_mill }
import ./plot
import ./smoothing { smooth, smooth_powder }

with test_tabs

fn is_drawn(tab: BrowserTab, path: Str, corner: Str) -> Bool {
  tab.attribute(css(path), "d")?.contains(corner) == true
}

// Along the axis, 130 µm is at 41.27, 200 µm at 48.20, 250 µm at 51.80 and 290 µm at 54.18.
test "the charts draw the grinder, the chosen screen and its bag" {
  tab = open_mill(plain_mill())
  expect is_drawn(tab, ".grinder .line", "41.27,50.00")
  expect is_drawn(tab, ".grinder .bag", "41.27,33.33")
  expect is_drawn(tab, ".screens .line", "54.18,0.00")
  expect tab.count(css(".screens .other")) == 3

  tab.click("Put Brass in the loop")
  expect is_drawn(tab, ".grinder .bag", "41.27,0.00")
  expect is_drawn(tab, ".screens .line", "48.20,100.00")
  expect is_drawn(tab, ".other.screen-2", "54.18,0.00")
}

test "the target's gate and the dust's band are where the job puts them" {
  tab = open_mill(plain_mill())
  area = tab.bounding_box(css(".grinder .plot"))
  gate = tab.bounding_box(css(".gate"))
  expect (gate.x + gate.width / 2.0 - area.x - area.width * 0.518).abs() < 1.0
  expect (gate.height - area.height * 0.1).abs() < 1.0
  expect (tab.bounding_box(css(".dust")).width - area.width * 0.242).abs() < 1.0
}

// How far down a chart the middle of something is, in percent.
fn depth(tab: BrowserTab, panel: Str, item: BoundingBox) -> F64 {
  area = tab.bounding_box(css("{panel} .plot"))
  ((item.y + item.height / 2.0 - area.y) / area.height * 100.0).round()
}

test "the sieve test's marks and a screen's points are at their shares" {
  tab = open_mill(plain_mill())
  marks = tab.bounding_boxes(css(".measured")).map(mark => depth(tab, ".grinder", mark))
  expect marks == [93.0, 80.0, 61.0, 44.0, 27.0, 14.0, 5.0, 1.0]
  expect depth(tab, ".screens", tab.bounding_box("300 µm, 0.0% passes")) == 100.0
}

test "the heap that's bagged is all that's ground only if the screen passes everything" {
  (name, passes_all) = each(("Punched", true), ("Silk", false))
  tab = open_mill(plain_mill())
  tab.click("Put {name} in the loop")
  bagged = tab.attribute(css(".heap.to-the-bag"), "d")
  expect (bagged == tab.attribute(css(".heap.going-around"), "d")) == passes_all
}

test "the shading under the grinder's line and the heaps follow the smooth lines" {
  tab = open_tab("/")
  line = tab.attribute(css(".grinder .line"), "d") else panic("the grinder's line is drawn")
  expect tab.attribute(css(".grinder .area"), "d") == "{line} 100,100 0,100"

  mill = example_mill()
  heaps = plot.heaps(smooth_powder(mill.settings.all[0].grind), smooth(mill.rack.screens[1].held))
  expect tab.attribute(css(".heap.going-around"), "d") == heaps.ground
  expect tab.attribute(css(".heap.to-the-bag"), "d") == heaps.passed
}
