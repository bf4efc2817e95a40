import json
import test_tabs { BrowserTab, css, open_tab, role }
import ./helpers {
  banner, column_of, enter, headline, open_mill, plain_mill, shown_setting, three_settings,
  use_weights,
}
import ./job { Job }
import ./mill { Mill }
import ./pasting
import ./screen { Rack, woven_wire }
import ./sheets { caught_sheet, coarse_stack }
import ./units { Percent, Rate }

with test_tabs

test "the advice names the best screen, whichever is in the loop" {
  tab = open_mill(plain_mill())
  tab.click("Put Punched in the loop")
  expect headline(tab) == "Use Steel."
  expect tab.has_text(css(".advice"), "It bags 100.0% under 250 µm, at up to 112.5 kg/h.")
}

test "when the grinder can't keep up, the feed that's offered works" {
  tab = open_mill(plain_mill())
  enter(tab, "Grinder capacity", "70.1")
  expect tab.has_text(css(".advice"), "No screen does this job. Steel is fine enough")
  tab.click("Slow the feed to 52.5 kg/h")
  expect tab.value("Feed") == "52.5"
  expect headline(tab) == "Use Steel."
}

test "no feed is offered when no screen is fine enough, or none could be slow enough" {
  (field, typed) = each(("Finer than", "15"), ("Grinder capacity", "0.1"))
  tab = open_mill(plain_mill())
  enter(tab, field, typed)
  expect tab.has_text(css(".advice"), "No screen does this job. Grind finer")
  expect tab.count(css(".advice button")) == 0
}

test "with no screens, there's nothing to recommend" {
  tab = open_mill(Mill { ..plain_mill(), rack: Rack() })
  expect headline(tab) == "There are no screens yet."
}

fn expect_shown(tab: BrowserTab, pair: Str) {
  expect tab.texts(css(".loop h2")) == ["The loop with {pair}"]
}

test "the pair that keeps the most aroma is advised and shown, though it takes more passes" {
  tab = open_mill(three_settings())
  expect banner(tab)
    == "Use 40 mesh at Coarse. It keeps 95.1% of the aroma, and nothing that does the job keeps "
      + "more. It bags 90.1% under 300 µm, at up to 142.5 kg/h."
  expect_shown(tab, "40 mesh at Coarse")
  expect tab.texts(css(".comparison tbody tr")).first()
    == "40 mesh Recommended 90.1% 6.6% 142.5 kg/h 168.4 kg/h 1.68 95.1%"
}

test "with the same aroma from every pair, the banner names the one with the fewest passes" {
  tab = open_mill(three_settings())
  loss = each("0", "100")
  for name in ["Setting 1", "Fine", "Coarse"] {
    tab.click(role(:tab, name))
    enter(tab, "Aroma lost per pass", loss)
  }

  expect banner(tab).starts_with("Use 30 mesh at Fine.")
}

test "if all that's fine enough is too dusty, the least dusty is named, and no feed is offered" {
  tab = open_mill(three_settings())
  enter(tab, "Dust at most", "5")
  expect banner(tab)
    == "No screen does this job. Everything that's fine enough is too dusty. "
      + "The least dusty is 40 mesh at Coarse, with 6.6% dust."
  expect tab.count(css(".advice button")) == 0
  expect_shown(tab, "40 mesh at Coarse")
}

test "the feed that's offered is that of the fastest pair that isn't too dusty" {
  var mill = three_settings()
  mill.settings.set_capacity(2, 200.0)
  tab = open_mill(mill)
  enter(tab, "Feed", "150")
  expect banner(tab).starts_with("No screen does this job. 40 mesh at Setting 1 is fine enough")
  expect tab.is_visible("Slow the feed to 133.2 kg/h")
  expect_shown(tab, "40 mesh at Setting 1")

  enter(tab, "Dust at most", "9")
  expect banner(tab).starts_with("No screen does this job. 40 mesh at Coarse is fine enough")
  expect_shown(tab, "40 mesh at Coarse")
  tab.click("Slow the feed to 118.8 kg/h")
  expect banner(tab).starts_with("Use 40 mesh at Coarse.")
}

test "the loop has the screen that the banner names, though it isn't first in the table" {
  tab = open_tab("/")
  use_weights(tab, caught_sheet)
  expect banner(tab).starts_with("No screen does this job. 50 mesh is fine enough")
  expect tab.is_visible("Slow the feed to 85.0 kg/h")
    and column_of(tab, :screen).first() == "30 mesh"
  expect_shown(tab, "50 mesh")
}

test "the README's sheet is offered a slower feed, and then 50 mesh does the job" {
  tab = open_tab("/")
  use_weights(tab, caught_sheet)
  expect headline(tab) == "No screen does this job."
  tab.click("Slow the feed to 85.0 kg/h")
  expect headline(tab) == "Use 50 mesh."
  expect tab.texts(css(".comparison tbody tr")).first()
    == "50 mesh Recommended 100.0% 12.4% 85.0 kg/h 179.9 kg/h 2.12 88.1%"
}

test "if the banner names no pair, the loop has the first setting and the first in its table" {
  var mill = three_settings()
  mill.rack.remove(0)
  _ = mill.rack.add("20 mesh", woven_wire(850))
  tab = open_mill(mill)
  enter(tab, "Finer than", "15")
  expect banner(tab).contains("Grind finer")
  expect_shown(tab, "20 mesh at Setting 1")
}

test "a setting that's worked on stays shown, though another becomes the best" {
  tab = open_mill(three_settings())
  match each("Grinder capacity", "Aroma lost per pass", "paste", "grinder", "screen") {
    "paste" => use_weights(tab, "1180 50\npan 1")
    "grinder" => tab.press_in("300 µm, 57.0% finer", "shift+right")
    "screen" => tab.press_in("425 µm, 0.0% passes", "shift+right")
    field => enter(tab, field, "50")
  }

  // This rules out 50 mesh at Coarse, which would be the next best.
  enter(tab, "Feed", "110")
  expect banner(tab).starts_with("Use") and not banner(tab).contains("Coarse")
  expect shown_setting(tab) == "Coarse"
}

test "a button acts on the setting that was showing, even if what was typed favors another" {
  tab = open_mill(three_settings())
  tab.type("Fineness target", "91")
  if each(false, true) { tab.tap("Remove setting") } else { tab.click("Remove setting") }
  expect tab.texts(css(".grinder [role=tab]")) == ["Setting 1", "Fine"]
}

test "a pair that was chosen stays shown, until the mill goes back to the example" {
  tab = open_mill(three_settings())
  tab.click(each(role(:tab, "60 mesh"), role(:button, "Put 60 mesh in the loop")))
  enter(tab, "Fineness target", "91")
  enter(tab, "Feed", "120")
  expect not banner(tab).contains("Coarse")
  expect_shown(tab, "60 mesh at Coarse")
  tab.click(role(:tab, "Fine"))
  expect_shown(tab, "60 mesh at Fine")
  tab.click("Back to the example")
  tab.click("Replace")
  for _ in 0..3 { tab.click("Undo") }
  expect_shown(tab, "40 mesh at Coarse")
}

test "the banner is as high for each kind of advice, so the charts stay still during a drag" {
  tab = open_mill(three_settings())
  tab.resize(each(320, 700, 960, 1360), 900)
  height = tab.bounding_box(css(".advice")).height
  for (field, typed) in [("Feed", "190"), ("Dust at most", "5"), ("Finer than", "15")] {
    enter(tab, field, typed)
    expect tab.bounding_box(css(".advice")).height.is_near(height, 1.0)
  }
}

const guess =
  "Its dust is a guess, since the finest sieve tested is 150 µm. Add one of 45 µm or finer."

test "dust that's below the finest sieve is called a guess, while there's a limit on it" {
  tab = open_tab("/")
  enter(tab, "Dust at most", "20")
  use_weights(tab, coarse_stack)
  expect banner(tab).starts_with("Use 40 mesh.") and banner(tab).ends_with(" kg/h. {guess}")
  expect (column_of(tab, :screen)[0], column_of(tab, :dust)[0]) == ("40 mesh", "17.4%")
  enter(tab, "Dust at most", "")
  expect banner(tab).starts_with("Use 40 mesh.") and not banner(tab).contains("guess")

  enter(tab, "Dust at most", "20")
  use_weights(tab, coarse_stack.replace("pan 78", "90 24\n45 20\npan 34"))
  expect banner(tab).ends_with("The least dusty is 40 mesh, with 22.6% dust.")
}

test "the warning goes by the test's sieves, even an empty one, and not by the curve" {
  tab = open_tab("/")
  enter(tab, "Dust at most", "20")
  use_weights(tab, coarse_stack.replace("pan", "45 0\npan"))
  expect banner(tab).ends_with("The least dusty is 40 mesh, with 51.7% dust.")

  use_weights(tab, coarse_stack)
  tab.focus("150 µm, 39.0% finer")
  enter(tab, "Size", "40")
  expect banner(tab).ends_with("The least dusty is 40 mesh, with 53.7% dust. {guess}")
}

test "the warning is about the setting that the banner names, whichever is shown" {
  tab = open_tab("/")
  enter(tab, "Dust at most", "20")
  tab.click("Add setting")
  use_weights(tab, caught_sheet)
  expect shown_setting(tab) == "Setting 2"
  expect banner(tab).starts_with("Use 40 mesh at Setting 1.") and not banner(tab).contains("guess")

  tab.click(role(:tab, "Setting 1"))
  tab.click("Remove setting")
  expect banner(tab).ends_with("50 mesh is fine enough, but the grinder can't keep up. {guess}")
  expect tab.is_visible("Slow the feed to 85.0 kg/h")
}

// Its settings were sieved down to 45, 90 and 150 µm.
fn unevenly_sieved() -> Mill {
  var mill = three_settings()
  mill.settings.use_test(1, pasting.read("600 2\n300 24\n150 64\n90 48\npan 62"))
  mill.settings.use_test(2, pasting.read(coarse_stack))
  mill
}

test "whatever the banner advises, it warns just when a named pair's limited dust wasn't sieved" {
  var mill = unevenly_sieved()
  var seen = Set<(Text, Bool)>()
  tab = open_mill(mill)
  for (feed, target_size) in [(Rate.units(1000), 300), (2000.0, 300), (100.0, 200), (100.0, 15)] {
    for dust_limit in [none, some(Percent.units(10)), some(100.0)] {
      for dust_size in [44, 45, 89, 90, 149, 150] {
        mill.job = Job { ..mill.job, feed, target_size, dust_limit, dust_size }
        tab.store(:local, "mill", json.encode(mill))
        said = banner(tab)
        named = mill.settings.all.first_where(it => said.contains(" mesh at {it.name}"))
        openings = named?.sieve_test.sieves.map(sieve => Int(sieve.opening)) else []
        finest = openings.min() else 0
        is_guess = dust_limit is not none and finest > dust_size
        expect said.contains("Its dust is a guess") == is_guess
        if is_guess {
          expect said.ends_with(" {finest} µm. Add one of {dust_size} µm or finer.")
        }

        for kind in ["Use", "keep up", "least dusty", "Grind finer"] {
          if said.contains(kind) { _ = seen.add((kind, is_guess)) }
        }
      }
    }
  }

  // Each kind of advice came up, and each that names a pair did so with and without the warning.
  expect seen.size == 7
}

test "the warning says so if the page can't take a sieve as fine as the dust" {
  tab = open_tab("/")
  enter(tab, "Dust at most", "20")
  enter(tab, "Dust is finer than", "20")
  expect banner(tab).ends_with("45 µm. Add one of 20 µm or finer.")
  enter(tab, "Dust is finer than", "19")
  expect banner(tab).ends_with("45 µm. It needs one of 19 µm, but the page takes none under 20 µm.")
}

test "the banner is as high with the warning as without it, when a drag could bring either" {
  var mill = unevenly_sieved()
  mill.job.dust_limit = 20.0
  mill.job.dust_size = each(45, 19)
  tab = open_mill(mill)
  tab.resize(each(320, 390, 640, 960, 1360), 900)
  expect banner(tab).contains("guess")
  height = tab.bounding_box(css(".advice")).height
  for (field, typed) in [("Feed", "900"), ("Dust at most", "0"), ("Finer than", "15")] {
    enter(tab, field, typed)
    expect tab.bounding_box(css(".advice")).height.is_near(height, 1.0)
  }

  expect not banner(tab).contains("guess")
}
