fn caught_in_grams(empty: F64, full: F64) -> Milligrams? {
  caught_by(try in_nanograms(empty), try in_nanograms(full))
}

test caught_in_grams {
  412.3, 416.4       => 4100
  371.9, 371.901     => 1
  371.9, 371.9       => 0
  371.9, 371.9005    => 1
  412.3004, 416.4006 => 4100
  412.3006, 416.4004 => 4100
  0.0, 1e6           => 1_000_000_000
  999_999.999, 1e6   => 1
  416.4, 412.3       => none
  371.9001, 371.9    => none
  1e6, 1_000_000.001 => none
}
