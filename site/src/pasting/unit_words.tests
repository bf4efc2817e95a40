fn kept(heading: Str) -> Text { words_without_own_units(heading).join(" ") }

test kept {
  "total 0.1 kg by mesh"       => "total by mesh"
  "total (kg): 0.1"            => "total"
  "total in kg (100 g sample)" => "total in kg sample"
  "total under 45 µm"          => "total under"
  "total 100 (mesh)"           => "total mesh"
  "total mm 100"               => "total mm"
  "total kg 100 g 0.1"         => "total"
}

test "micrometers come before millimeters, and both before a mesh, in any order" {
  (first, second, unit) =
    each(("µm", "mm", Unit.microns), ("µm", "mesh", :microns), ("mm", "mesh", :millimeters))
  expect opening_unit_among([first, second]) == unit and opening_unit_among([second, first]) == unit
}
