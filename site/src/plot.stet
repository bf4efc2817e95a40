// The geometry of the charts. Positions are percents of a chart's width and height, from its top
// left corner, and sizes are on a log scale.
import ./curve { Curve }
import ./units { Microns, Share, largest, smallest, whole }

const log_range = (F64(largest) / F64(smallest)).ln()

// A screen's curve holds what it keeps back, and is shown the other way up, as what it passes.
pub table Scale | label: Str          | word: Str {
  finer         | "Share finer"       | "finer"
  passing       | "Chance of passing" | "passes"
}

// Converts a curve's share to the one that's shown, or back again.
pub fn Scale.convert(self, share: Share) -> Share {
  if self == :passing { whole - share } else { share }
}

pub fn Scale.y_of(self, share: Share) -> F64 { 100.0 - F64(@convert(share)) * 100.0 / F64(whole) }

pub fn x_of(size: Microns) -> F64 { (F64(size) / F64(smallest)).ln() / log_range * 100.0 }

pub fn size_at(x: F64) -> Microns {
  (F64(smallest) * (x / 100.0 * log_range).exp()).round().to_int_clamped(smallest, largest)
}

fn path_through(corners: [(F64, F64)]) -> Text {
  "M" + corners.map(((x, y)) => "{x.to_fixed(2)},{y.to_fixed(2)}").join(" ")
}

pub fn line(curve: Curve, scale: Scale) -> Text {
  var corners = curve.points.map(point => (x_of(point.size), scale.y_of(point.share)))
  corners.insert(0, (0.0, scale.y_of(curve.at(smallest))))
  corners.push((100.0, scale.y_of(curve.at(largest))))
  path_through(corners)
}

// The outline of how much the grinder makes of each size, and of the part that a screen passes.
pub data Heaps { ground: Text, passed: Text }

const heap_height = 70.0

// The heaps have a column for each percent of the chart's width.
pub fn heaps(finer: Curve, held: Curve) -> Heaps {
  var ground = List<F64>(), passed = List<F64>()
  for x in 0..=100 {
    (low, high) = (size_at(F64(x) - 0.5), size_at(F64(x) + 0.5))
    weight = F64(finer.share_between(low, high))
    ground.push(weight)
    passed.push(weight * (1.0 - F64(held.at(low) + held.at(high)) / F64(2 * whole)))
  }

  tallest = max(blurred(ground).max() else 0.0, 1.0)
  Heaps { ground: outline(blurred(ground), tallest), passed: outline(blurred(passed), tallest) }
}

// This evens out the ripples between a curve's points.
fn blurred(columns: [F64]) -> List<F64> {
  List.filled_by(columns.size, x => columns[max(x - 2, 0)..min(x + 3, columns.size)].sum())
}

fn outline(columns: [F64], tallest: F64) -> Text {
  top = List.filled_by(columns.size, x => (F64(x), 100.0 - columns[x] / tallest * heap_height))
  "{path_through(top)} 100,100 0,100 Z"
}
