import test_tabs { BrowserTab, css, open_tab }
import ./example { example_mill }
import ./helpers { banner, column_of, headline, open_mill, plain_mill, saved_mill, use_weights }
import ./sheets { caught_rows, caught_sheet, weighed_sheet }

with test_tabs

// Of 200 g, a fifth is coarse, and none is near a size at which one of the screens cuts.
const weights = "Sieve\tGrams\n450\t0\n350\t40\n180\t0\n110\t60\n80\t0\n45\t70\npan\t30"

fn paste_weights(text: Str) -> BrowserTab {
  tab = open_mill(plain_mill())
  tab.click("Paste sieve weights")
  tab.paste("Openings and weights", text)
  tab
}

test "pasted weights are shown as a stack" {
  tab = paste_weights("pan 5\n60 mesh 12.5\n0.5 mm 7.5")
  expect tab.texts(css(".opening")) == ["500 µm", "250 µm", "Pan"]
  expect tab.texts(css(".caught")) == ["7.5 g", "12.5 g", "5.0 g"]
  expect tab.texts(css(".share")) == ["30.0%", "50.0%", "20.0%"]
  expect tab.is_visible("25.0 g in all")
  expect tab.attribute(css("li:last-child .tray .heap"), "style")?.contains("36%") == true
}

test "pasted weights become the grinder's curve, and the screens are compared on it" {
  tab = paste_weights(weights)
  tab.click("Use these weights")
  expect tab.is_visible("45 µm, 15.0% finer") and tab.is_visible("350 µm, 80.0% finer")
  expect tab.count(css(".measured")) == 6
  expect column_of(tab, :screen) == ["Brass", "Steel", "Silk", "Punched"]
  expect column_of(tab, :dust) == ["18.8%", "18.8%", "30.0%", "15.0%"]
  expect column_of(tab, :passes) == ["1.25", "1.25", "2.00", "1.00"]
}

test "a mistake is pointed out by its line, and can't be used" {
  tab = paste_weights("500 4\n500 9\npan 1")
  expect tab.is_visible("Line 2: That's already in the stack.")
  expect tab.is_disabled("Use these weights")
}

fn expect_refused(text: Str, message: Str) {
  tab = paste_weights(text)
  saved = tab.stored(:local, "mill")
  expect tab.texts(css(".sieve-test .alert")) == [message]
  expect tab.is_disabled("Use these weights")
  tab.click("Cancel")
  expect tab.stored(:local, "mill") == saved
  expect column_of(tab, :passes) == ["1.33", "2.00", "1.00", "4.00"]
}

test "running totals are refused at their heading, before a missing pan is" {
  rows = "850 1\n600 5\n425 14\n300 27\n212 44\n150 61\n90 80\n45 93\npan 100"
  (text, line) = each(
    ("Size (µm) Cumulative % retained\n{rows}", 1),
    ("Mesh Cum. wt (g)\n30 4.1\n40 15.9\npan 100", 1),
    ("Turmeric\nSize (µm) % PASSING\n500 96\n250 54", 2),
  )
  advice = "Running totals can't be used. Give what each sieve caught by itself."
  expect_refused(text, "Line {line}: {advice}")
}

test "a Tyler or British mesh number is refused at its row" {
  (text, line) = each(
    ("BSS g\n30 4.1\n60 30.2\n100 20\npan 45.7", 2),
    ("B.S.S. No.\n30 4.1\n60 30.2\n100 20\npan 45.7", 2),
    ("Tyler mesh\n35 4.1\npan 45.7", 2),
    ("BSS sieve (µm)\n500 4.1\n60 mesh 30.2\npan 45.7", 3),
  )
  expect_refused(text, "Line {line}: Only US mesh is known. Give this sieve's opening in µm.")
}

test "Cancel changes nothing, and the next paste starts afresh" {
  tab = paste_weights(weights)
  tab.click("Cancel")
  expect column_of(tab, :passes) == ["1.33", "2.00", "1.00", "4.00"]
  tab.click("Paste sieve weights")
  expect tab.value("Openings and weights") == ""
  tab.click("Start from the last test")
  expect tab.texts(css(".opening")).first() == "850 µm"
}

test "a curve that's been moved can be matched to the test again" {
  tab = paste_weights(weights)
  tab.click("Use these weights")
  expect tab.is_disabled("Match the test")
  tab.press_in("45 µm, 15.0% finer", "up")
  expect tab.is_visible("45 µm, 16.0% finer")
  tab.click("Match the test")
  expect tab.is_visible("45 µm, 15.0% finer")
}

test "empty and full weights are shown as what each sieve caught, and give the same advice" {
  tab = open_tab("/")
  tab.click("Paste sieve weights")
  tab.paste("Openings and weights", weighed_sheet.replace(" ", each(" ", "\t")))
  expect tab.texts(css(".caught")) == ["4.1 g", "11.8 g", "30.2 g", "22.5 g", "9.9 g", "21.5 g"]
  expect tab.is_visible("100.0 g in all")
  tab.click("Use these weights")
  expect banner(tab).contains("50 mesh is fine enough")
  expect tab.is_visible("Slow the feed to 85.0 kg/h")

  by_hand = open_tab("/", browser: "another")
  use_weights(by_hand, caught_sheet)
  expect saved_mill(tab) == saved_mill(by_hand) and tab.screen() == by_hand.screen()
}

test "a catch of one milligram is shown" {
  tab = paste_weights("Opening,Tare,Gross\n500,412.3,424.8\n250,371.9,371.901\npan,286.7,296.7")
  expect tab.texts(css(".opening")) == ["500 µm", "250 µm", "Pan"]
  expect tab.texts(css(".caught")) == ["12.5 g", "0.001 g", "10.0 g"]
  expect tab.is_visible("22.501 g in all")
}

test "a row with more or fewer than two weights is told what a row needs" {
  (row, slip, line) = each(
    ("40 398.6 410.4", "40 398.6", 3),
    ("40 398.6 410.4", "40 398.6 410.4 11.8", 3),
    ("pan 286.7 308.2", "pan 21.5", 7),
  )
  needs = "A row needs an opening, an empty weight and a full weight"
  expect_refused(
    weighed_sheet.replace(row, slip),
    "Line {line}: {needs}, with no thousands separators.",
  )
}

test "a full weight that's less than the empty one is refused at its row" {
  advice =
    "The full weight is less than the empty weight. Check both, and their order in the heading."
  expect_refused(weighed_sheet.replace("402.1", "302.1"), "Line 4: {advice}")
}

test "a sheet changes only the shown setting, which keeps just what each sieve caught" {
  tab = open_tab("/")
  tab.click("Add setting")
  use_weights(tab, weighed_sheet)
  expect saved_mill(tab).settings.all[0] == example_mill().settings.all[0]
  expect headline(tab) == "Use 40 mesh at Setting 1."

  tab.reload()
  tab.click(css(".grinder [role=tab]", text: "Setting 2"))
  tab.click("Paste sieve weights")
  tab.click("Start from the last test")
  expect tab.value("Openings and weights")
    == "600 µm\t4.1 g\n425 µm\t11.8 g\n250 µm\t30.2 g\n180 µm\t22.5 g\n150 µm\t9.9 g\npan\t21.5 g"
}

test "the hint tells of both forms" {
  hint = paste_weights("").texts(css(".sieve-test .hint")).join("")
  expect hint.contains("its opening and what it caught") and hint.contains("“Empty” and “Full”")
  expect not hint.contains("its own weight")
}

test "three columns with tabs fit across the field, on a phone too" {
  tab = paste_weights("pan\n".repeat(14))
  tab.resize(each(1280, 360), 900)

  // The field grows with its lines, so a row that wrapped would make it taller.
  unwrapped = tab.bounding_box(css("textarea")).height
  tab.click("Cancel")
  tab.click("Paste sieve weights")
  tab.paste("Openings and weights", "100 mesh\t349.812\t359.712 g\n".repeat(14))
  expect tab.bounding_box(css("textarea")).height == unwrapped
}

test "bare openings that could all be meshes are refused, until a heading says which they are" {
  advice = "These openings could be meshes or micrometers. Put “mesh” or “µm” in a heading."
  expect_refused(each("", "US Sieve\n", "ASTM\n") + caught_rows, advice)
  expect paste_weights("µm\n{caught_rows}").texts(css(".opening"))
    == ["100 µm", "80 µm", "60 µm", "40 µm", "30 µm", "Pan"]
}

test "a total that shows a missing row is refused at its line, with both figures" {
  text = each(
    "Mesh\n{caught_rows}\nTotal 100.0".replace("40 11.8\n", ""),
    "{weighed_sheet}\nTotal 2174.5 2274.5".replace("40 398.6 410.4\n", ""),
  )
  figures = "The rows add up to 88.2 g, but the total is 100.0 g."
  expect_refused(text, "Line 7: {figures} Look for a missing row or a mistyped weight.")
}

test "a total that's within 2% is accepted, and isn't what the preview adds up" {
  text = each(
    "{weighed_sheet}\nTotal 2174.5 2274.5",
    "Mesh\n{caught_rows}\nTotal 102.0",
    "Mesh\n{caught_rows}\nTotal 98.1",
  )
  expect paste_weights(text).is_visible("100.0 g in all")
}

test "a total that's just beyond 2% is refused" {
  total = each("102.1", "98.0")
  tab = paste_weights("Mesh\n{caught_rows}\nTotal {total}")
  figures = "The rows add up to 100.0 g, but the total is {total} g."
  expect tab.has_text(css(".sieve-test .alert"), "Line 8: {figures}")
}
