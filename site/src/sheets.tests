// The pastes that several files' tests use.

// One sample of 100 g, on five US sieves. It has no heading, so that each test can give its own.
pub const caught_rows = "30 4.1\n40 11.8\n60 30.2\n80 22.5\n100 9.9\npan 21.5"

// The same sample, as each sieve's empty and full weight.
pub const weighed_rows =
  "30 412.3 416.4\n40 398.6 410.4\n60 371.9 402.1\n80 355.2 377.7\n100 349.8 359.7\npan 286.7 308.2"

pub const caught_sheet = "Mesh g\n" + caught_rows
pub const weighed_sheet = "Mesh Empty Full\n" + weighed_rows

// That sample's openings and milligrams, from the pan upward.
pub const sample_levels: List<(Int, Int)> = [
  (0, 21_500), (150, 9900), (180, 22_500), (250, 30_200), (425, 11_800), (600, 4100),
]

// A stack that stops well above the size of the example's dust.
pub const coarse_stack = "600 10\n425 18\n300 26\n212 34\n150 34\npan 78"
