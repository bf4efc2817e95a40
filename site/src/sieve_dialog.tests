import test_tabs { BrowserTab, css }
import ./helpers { column_of, open_mill, plain_mill }

with test_tabs

// Of 200 g, a fifth is coarse, and none is near a size at which one of the screens cuts.
const weights = "Sieve\tGrams\n450\t0\n350\t40\n180\t0\n110\t60\n80\t0\n45\t70\npan\t30"

fn paste_weights(text: Str) -> BrowserTab {
  tab = open_mill(plain_mill())
  tab.click("Paste sieve weights")
  tab.paste("Openings and weights", text)
  tab
}

test "pasted weights are shown as a stack" {
  tab = paste_weights("pan 5\n60 mesh 12.5\n0.5 mm 7.5")
  expect tab.texts(css(".opening")) == ["500 µm", "250 µm", "Pan"]
  expect tab.texts(css(".caught")) == ["7.5 g", "12.5 g", "5.0 g"]
  expect tab.texts(css(".share")) == ["30.0%", "50.0%", "20.0%"]
  expect tab.is_visible("25.0 g in all")
  expect tab.attribute(css("li:last-child .tray .heap"), "style")?.contains("36%") == true
}

test "pasted weights become the grinder's curve, and the screens are compared on it" {
  tab = paste_weights(weights)
  tab.click("Use these weights")
  expect tab.is_visible("45 µm, 15.0% finer") and tab.is_visible("350 µm, 80.0% finer")
  expect tab.count(css(".measured")) == 6
  expect column_of(tab, 1) == ["Brass", "Steel", "Silk", "Punched"]
  expect column_of(tab, 4) == ["18.8%", "18.8%", "30.0%", "15.0%"]
  expect column_of(tab, 7) == ["1.25", "1.25", "2.00", "1.00"]
}

test "a mistake is pointed out by its line, and can't be used" {
  tab = paste_weights("500 4\n500 9\npan 1")
  expect tab.is_visible("Line 2: That's already in the stack.")
  expect tab.is_disabled("Use these weights")
}

fn expect_refused(text: Str, message: Str) {
  tab = paste_weights(text)
  saved = tab.stored(:local, "mill")
  expect tab.texts(css(".sieve-test .alert")) == [message]
  expect tab.is_disabled("Use these weights")
  tab.click("Cancel")
  expect tab.stored(:local, "mill") == saved
  expect column_of(tab, 7) == ["1.33", "2.00", "1.00", "4.00"]
}

test "running totals are refused at their heading, before a missing pan is" {
  rows = "850 1\n600 5\n425 14\n300 27\n212 44\n150 61\n90 80\n45 93\npan 100"
  (text, line) = each(
    ("Size (µm) Cumulative % retained\n{rows}", 1),
    ("Mesh Cum. wt (g)\n30 4.1\n40 15.9\npan 100", 1),
    ("Turmeric\nSize (µm) % PASSING\n500 96\n250 54", 2),
  )
  advice = "Running totals can't be used. Give what each sieve caught by itself."
  expect_refused(text, "Line {line}: {advice}")
}

test "a Tyler or British mesh number is refused at its row" {
  (text, line) = each(
    ("BSS g\n30 4.1\n60 30.2\n100 20\npan 45.7", 2),
    ("B.S.S. No.\n30 4.1\n60 30.2\n100 20\npan 45.7", 2),
    ("Tyler mesh\n35 4.1\npan 45.7", 2),
    ("BSS sieve (µm)\n500 4.1\n60 mesh 30.2\npan 45.7", 3),
  )
  expect_refused(text, "Line {line}: Only US mesh is known. Give this sieve's opening in µm.")
}

test "Cancel changes nothing, and the next paste starts afresh" {
  tab = paste_weights(weights)
  tab.click("Cancel")
  expect column_of(tab, 7) == ["1.33", "2.00", "1.00", "4.00"]
  tab.click("Paste sieve weights")
  expect tab.value("Openings and weights") == ""
  tab.click("Start from the last test")
  expect tab.texts(css(".opening")).first() == "850 µm"
}

test "a curve that's been moved can be matched to the test again" {
  tab = paste_weights(weights)
  tab.click("Use these weights")
  expect tab.is_disabled("Match the test")
  tab.press_in("45 µm, 15.0% finer", "up")
  expect tab.is_visible("45 µm, 16.0% finer")
  tab.click("Match the test")
  expect tab.is_visible("45 µm, 15.0% finer")
}
