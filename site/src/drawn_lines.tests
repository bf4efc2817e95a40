// These read the lines back off the charts and sift them afresh, with none of the page's own code,
// to see that the figures are those of the curves that are drawn.
import test_tabs { BrowserTab, css, open_tab }
import ./helpers { Column, column_of }

with test_tabs

// The height of a drawn line, from 0 to 1, at each of the sizes from 10 to 5000 µm.
fn heights(tab: BrowserTab, target: Str) -> List<F64> {
  path = tab.attribute(css(target), "d") else panic("{target} is drawn")
  corners = path[1..].words().list().map(pair => {
    numbers = pair.split(',').list().filter_map(number => number.to_float())
    ((10.0 * 500.0.pow(numbers[0] / 100.0)).round(), 1.0 - numbers[1] / 100.0)
  })

  List.filled_by(4991, index => {
    size = F64(index + 10)
    next = corners.partition_point(corner => corner.0 <= size)
    (left, low) = corners[next - 1]
    (right, high) = corners.get(next) else return low
    low + (high - low) * (size - left) / (right - left)
  })
}

// The part of the grinder's output that's finer than each size, and gets through.
fn passed(grind: [F64], chance: [F64]) -> List<F64> {
  var totals: List<F64> = [grind[0] * chance[0]]
  for at in 1..grind.size {
    totals.push(totals[at - 1] + (grind[at] - grind[at - 1]) * (chance[at] + chance[at - 1]) / 2.0)
  }

  totals
}

fn figure(tab: BrowserTab, name: Str, column: Column) -> F64 {
  row = column_of(tab, :screen).find(name) else panic("{name} is listed")
  cell = column_of(tab, column)[row]
  cell.replace("%", "").replace(" kg/h", "").to_float() else panic("{cell} is a number")
}

// The figures are rounded down to a tenth, and the lines are drawn to a hundredth of a percent.
fn is_shown_as(exact: F64, shown: F64) -> Bool { shown - 0.03 <= exact <= shown + 0.13 }

// The example's job has a 180 kg/h grinder, a target at 300 µm and dust under 45 µm.
fn expect_figures_of_the_lines(tab: BrowserTab, name: Str) {
  totals = passed(heights(tab, ".grinder .line"), heights(tab, ".screens .line"))
  passing = totals[totals.size - 1]
  expect is_shown_as(100.0 * totals[300 - 10] / passing, figure(tab, name, :fineness))

  // Dust is rounded up instead.
  expect is_shown_as(-100.0 * totals[45 - 10] / passing, -figure(tab, name, :dust))
  expect is_shown_as(180.0 * passing, figure(tab, name, :output))

  bag = heights(tab, ".grinder .bag")
  for at, total in totals { expect bag[at].is_near(total / passing, 0.001) }
}

test "each screen's figures and its bag's line follow from the lines that are drawn" {
  tab = open_tab("/")
  for name in ["30 mesh", "40 mesh", "50 mesh", "60 mesh", "80 mesh"] {
    tab.click("Put {name} in the loop")
    expect_figures_of_the_lines(tab, name)
  }
}

test "the figures still follow from the lines once both have been reshaped" {
  tab = open_tab("/")
  before = figure(tab, "40 mesh", :output)
  tab.press_in("340 µm, 50.0% passes", "down")
  tab.press_in("300 µm, 73.0% finer", "shift+right")
  expect figure(tab, "40 mesh", :output) < before - 1.0
  expect_figures_of_the_lines(tab, "40 mesh")
}

test "a screen's line is the same in the background as in the loop" {
  tab = open_tab("/")
  in_the_loop = heights(tab, ".screens .line")
  tab.click("Put 80 mesh in the loop")
  expect heights(tab, ".other.screen-1") == in_the_loop
}

test "the example's best screen has the figures of the smooth lines" {
  tab = open_tab("/")
  expect tab.has_text(css(".advice"), "It bags 93.3% under 300 µm, at up to 133.2 kg/h.")
  expect figure(tab, "40 mesh", :load) == 135.1
}
