// The pastes that several files' tests use, and the helpers that write and read them.
import ./pasting { read }
import ./pasting/mistakes { Problem }

// One sample of 100 g, on five US sieves. It has no heading, so that each test can give its own.
pub const caught_rows = "30 4.1\n40 11.8\n60 30.2\n80 22.5\n100 9.9\npan 21.5"

// The same sample, as each sieve's empty and full weight.
pub const weighed_rows =
  "30 412.3 416.4\n40 398.6 410.4\n60 371.9 402.1\n80 355.2 377.7\n100 349.8 359.7\npan 286.7 308.2"

pub const caught_sheet = "Mesh g\n" + caught_rows
pub const weighed_sheet = "Mesh Empty Full\n" + weighed_rows

// That sample's openings and milligrams, from the pan upward.
pub const sample_levels: List<(Int, Int)> = [
  (0, 21_500), (150, 9900), (180, 22_500), (250, 30_200), (425, 11_800), (600, 4100),
]

// A stack that stops well above the size of the example's dust.
pub const coarse_stack = "600 10\n425 18\n300 26\n212 34\n150 34\npan 78"

// Lists the openings and milligrams that were read, from the pan upward.
pub fn levels(text: Str) -> List<(Int, Int)> {
  stack = read(text)
  [(0, Int(stack.pan))] + stack.sieves.map(sieve => (Int(sieve.opening), Int(sieve.caught)))
}

pub fn problem_in(text: Str) -> Problem? {
  _ = read(text) catch problem { return problem }
  none
}

// Writes thousandths with no needless zeros, unless it's to have all three decimals.
pub fn written(thousandths: Int, mark: Str, groups: Bool, is_padded: Bool) -> Text {
  units = if groups { (thousandths / 1000).with_commas() } else { "{thousandths / 1000}" }
  var decimals = (thousandths % 1000).zero_pad(3)
  while not is_padded and decimals.ends_with("0") { decimals.truncate(decimals.size - 1) }
  if decimals.is_empty() { units } else { "{units}{mark}{decimals}" }
}
