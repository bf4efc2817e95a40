import test_tabs { css }
import ./helpers { enter, open_mill, plain_mill }
import ./mill { Mill, Rack }

with test_tabs

test "the advice names the best screen, whichever is in the loop" {
  tab = open_mill(plain_mill())
  tab.click("Put Punched in the loop")
  expect tab.texts(css(".advice strong")) == ["Use Steel."]
  expect tab.has_text(css(".advice"), "It bags 100.0% under 250 µm, at up to 112.5 kg/h.")
}

test "when the grinder can't keep up, the feed that's offered works" {
  tab = open_mill(plain_mill())
  enter(tab, "Grinder capacity", "70.1")
  expect tab.has_text(css(".advice"), "No screen does this job. Steel is fine enough")
  tab.click("Slow the feed to 52.5 kg/h")
  expect tab.value("Feed") == "52.5"
  expect tab.texts(css(".advice strong")) == ["Use Steel."]
}

test "no feed is offered when no screen is fine enough, or none could be slow enough" {
  (field, typed) = each(("Finer than", "15"), ("Grinder capacity", "0.1"))
  tab = open_mill(plain_mill())
  enter(tab, field, typed)
  expect tab.has_text(css(".advice"), "No screen does this job. Grind finer")
  expect tab.count(css(".advice button")) == 0
}

test "with no screens, there's nothing to recommend" {
  tab = open_mill(Mill { ..plain_mill(), rack: Rack() })
  expect tab.texts(css(".advice strong")) == ["There are no screens yet."]
}
