// How numbers are written on the page. Shares and rates are rounded to the safe side, so that a
// screen that misses a limit by a hair never seems to meet it.
import ./passes
import ./sifting { Chance }
import ./units { Share }

fn tenths(count: Int) -> Text { "{(count / 10).with_commas()}.{count % 10}" }

pub fn percent(share: Share) -> Text { "{tenths(share / 100)}%" }

pub fn dust(share: Share) -> Text { "{tenths(share.ceil_div(100))}%" }

pub fn fraction(part: F64) -> Text { "{(part * 100.0).to_fixed(1)}%" }

pub fn load(grams: Int) -> Text { "{tenths(grams.ceil_div(100))} kg/h" }

pub fn output(grams: Int) -> Text { "{tenths(grams / 100)} kg/h" }

// A sample's weight is written in grams, with as many decimals as it needs.
pub fn weight(milligrams: Int) -> Text {
  var decimals = (milligrams % 1000).zero_pad(3)
  while decimals.size > 1 and decimals.ends_with("0") { decimals.truncate(decimals.size - 1) }
  "{milligrams / 1000}.{decimals} g"
}

pub fn average_passes(passing: Chance) -> Text { passes.average(passing).to_fixed(2) }

expect percent(89_999) == "89.9%"
expect dust(9001) == "9.1%" and dust(9000) == "9.0%"
expect load(1_180_001) == "1,180.1 kg/h"
expect output(99_999) == "99.9 kg/h"
expect weight(4100) == "4.1 g" and weight(1) == "0.001 g" and weight(0) == "0.0 g"
