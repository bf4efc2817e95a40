import test_tabs { css, open_blank_tab }
import ./helpers { enter, open_mill, plain_mill }

test "a number that's out of range is put back, and its limits are given" with test_tabs {
  (field, typed, kept, range) = each(
    ("Feed", "0", "60.0", "0.1 to 50,000 kg/h"),
    ("Fineness target", "100.1", "90.0", "0 to 100%"),
    ("Dust at most", "100.1", "", "0 to 100%"),
    ("Finer than", "9", "250", "10 to 5000 µm"),
  )
  tab = open_mill(plain_mill())
  enter(tab, field, typed)
  expect tab.value(field) == kept
  expect tab.screen().contains("“{field}” has to be from {range}.")
}

test "text that isn't a number changes nothing, and the field says what it takes" with test_tabs {
  (field, kept, wanted) = each(
    ("Feed", "60.0", "a number from 0.1 to 50,000 kg/h, in tenths"),
    ("Aroma lost per pass", "10.0", "a number from 0 to 100%, in tenths"),
    ("Finer than", "250", "a whole number from 10 to 5000 µm"),
  )
  tab = open_mill(plain_mill())
  saved = tab.stored(:local, "mill")
  tab.type(field, each("abc", "", "12.34"))
  tab.press(each("enter", "tab"))
  expect tab.value(field) == kept and tab.stored(:local, "mill") == saved
  expect tab.count(css(".toast")) == 1 and tab.is_visible("“{field}” takes {wanted}.")
  expect not tab.screen().contains("This isn't valid.")
}

test "a number is read as the miller's language writes it" with test_tabs {
  (language, typed, fed) = each(("en", "1,200", "1,200.0 kg/h"), ("de", "12,5", "12.5 kg/h"))
  tab = open_blank_tab()
  tab.set_language(language)
  tab.visit("/")
  enter(tab, "Feed", typed)
  expect tab.texts(css(".stations dt + dd")).first() == fed
}

test "only a blank takes the dust limit away, and other text leaves it as it was" with test_tabs {
  tab = open_mill(plain_mill())
  limit = each("", "40.0")
  enter(tab, "Dust at most", limit)
  enter(tab, "Dust at most", "none")
  wanted = "a number from 0 to 100%, in tenths, or a blank for no limit"
  expect tab.is_visible("“Dust at most” takes {wanted}.") and tab.value("Dust at most") == limit
  tab.reload()
  expect tab.value("Dust at most") == limit

  enter(tab, "Dust at most", each("", " "))
  expect tab.count(css(".toast")) == 0
  tab.reload()
  expect tab.value("Dust at most") == ""
}
