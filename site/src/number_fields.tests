import test_tabs
import ./helpers { enter, open_mill, plain_mill }

test "a number that's out of range is put back, and its limits are given" with test_tabs {
  (field, typed, kept, range) = each(
    ("Feed", "0", "60.0", "0.1 to 50,000 kg/h"),
    ("Fineness target", "100.1", "90.0", "0 to 100%"),
    ("Finer than", "9", "250", "10 to 5000 µm"),
  )
  tab = open_mill(plain_mill())
  enter(tab, field, typed)
  expect tab.value(field) == kept
  expect tab.screen().contains("“{field}” has to be from {range}.")
}
