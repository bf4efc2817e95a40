import unicode
import ./pasting/headings { Columns }
import ./sheets { caught_rows, sample_levels, weighed_rows, weighed_sheet }

// Lists the openings and milligrams that were read, from the pan upward.
fn levels(text: Str) -> List<(Int, Int)> {
  stack = read(text)
  [(0, Int(stack.pan))] + stack.sieves.map(sieve => (Int(sieve.opening), Int(sieve.caught)))
}

fn problem_in(text: Str) -> Problem? {
  _ = read(text) catch problem { return problem }
  none
}

test "the same test reads alike however it's written" {
  text = each(
    "500\t2.5\n250\t40\nPan\t7",
    "Sieve,Retained\r\n500,2.5\r\n250,40\r\npan,7\r\nTotal,49.5\r\n",
    "pan 7 g\n\n250 µm, 40 g\n500um: 2.5g",
    "0,5 mm 2,5\n0,250 mm 0.04 kg\n0 7",
    "0,5 mm, 2,5\n250,40,\npan, 7,0",
    "Opening (mm);Weight\n0,5;2,5\n0,25;40\npan;7",
    "Mesh\tWeight\n35\t2.5\n60\t40\npan\t7",
    "Sieve No.\tWeight\n35\t2.5\n60\t40\npan\t7",
    "Hammer mill\nMesh opening (µm)\tWeight\n500\t2.5\n250\t40\npan\t7",
    "#35 2.5\n60 mesh 40\npan 7",
    "35# 2.5\n60 no 40\npan 7",
    "No. 35 2.5\nMesh 60 40\npan 7",
  )
  expect levels(text) == [(0, 7000), (250, 40_000), (500, 2500)]
}

test "a heading's units are taken as they're meant" {
  text = each(
    "Lot no. A\nOpening\tWeight\n500 µm\t2.5\n200\t40\npan\t7",
    "Mesh size (micrometers)\tWeight\n500\t2.5\n200\t40\npan\t7",
    "Opening\tWeight (kg)\n500 µm\t0.0025\n200\t0.04\npan\t7 g",
  )
  expect levels(text) == [(0, 7000), (200, 40_000), (500, 2500)]
}

test "each column is in its heading's unit, whatever the title and the other column say" {
  title =
    each("", "Turmeric, no drying\n", "No drying\n", "Batch no.\n", "Sample # B\n", "# Mill\n")

  // Each of these numbers is a mesh too, so a wrong unit wouldn't be refused.
  (openings, number, microns) = each(
    ("Opening", "200", 200),
    ("Mesh opening (µm)", "200", 200),
    ("Mesh size in microns", "200", 200),
    ("Mesh size, micrometres", "200", 200),
    ("Mesh opening (mm)", "4", 4000),
    ("Mesh size in millimeters", "4", 4000),
    ("Mesh", "200", 75),
    ("No.", "200", 75),
    ("U.S. No.", "200", 75),
    ("Sieve no", "200", 75),
    ("Sieve #", "200", 75),
    ("Sieve number", "200", 75),
  )
  (weights, milligrams) =
    each(("Weight", 1500), ("Weight (g)", 1500), ("kg", 1_500_000), ("Kilograms caught", 1_500_000))
  heading = "{openings}\t{weights}\n"
  top = each(title + heading, heading + title)
  expect levels("{top}{number}\t1.5\npan\t2 g") == [(0, 2000), (microns, milligrams)]
}

// The ways in which a word can stand in a heading, which is where the * is.
const settings: List<Text> = [
  "*", "Size\t* %", "Size,*,g", "%*", "(*)", "*. wt", "Wt.*", "wt_*", "Size/*", "“*”", "Size—*",
  "*’s", "%\u{a0}*", "%\u{202f}*", "\u{feff}*", "Total *", "Total of 200 g, *",
]

fn in_each_case(word: Str) -> List<Text> { [word, word.lower_ascii(), word.upper_ascii()] }

test "a word for running totals is refused wherever it is in a heading, whatever follows" {
  // Text that's copied from a PDF may have one character for "fi".
  word = each("Cumulative", "Cum", "Passing", "Finer", "ﬁner", "Undersize")
  (above, line) = each(("", 1), ("Turmeric\n\nMesh\n", 4))
  for spelling in in_each_case(word) {
    for setting in settings + ["Lot 12, *"] {
      for below in ["", "500 96", "Size (µm)\n500 4\npan 100", "oops 1 2"] {
        heading = setting.replace("*", spelling)
        expect problem_in("{above}{heading}\n{below}") == Problem { mistake: :running_totals, line }
      }
    }
  }
}

test "any other word in a heading leaves the rows as weights caught on US sieves" {
  word = each(
    "% retained",
    "Cumin",
    "Curcuma",
    "Cumé",
    "Pass",
    "Bypassing",
    "Refiner",
    "Undersized",
    "cu.m",
    "Styler",
    "Lbs.",
    "ABS",
    "A.B.S.",
    "B.Sc.",
    "BSI",
    "Lot B",
    "Lot B, S",
    "U.S.",
  )
  for spelling in in_each_case(word) {
    for setting in settings {
      expect levels("{setting.replace("*", spelling)}\n500 2.5\n60 mesh 40\npan 7")
        == [(0, 7000), (250, 40_000), (500, 2500)]
    }
  }
}

// Below the rows, a total isn't a heading.
expect levels("500 2.5\npan 7\nTotal (cum.) 9.5") == [(0, 7000), (500, 2500)]

expect levels("Cumin, second pass\nMesh % retained\n30 4.1\n40 11.8\n60 30.2\npan 53.9")
  == [(0, 53_900), (250, 30_200), (425, 11_800), (600, 4100)]

const other_meshes: List<Text> = [
  "Tyler", "BSS", "BS", "B.S.S.", "B.S.S", "B. S. S.", "B.S.", "B.S", "B. S.", "A. B.S.",
]

test "a bare number is refused wherever a heading names another mesh" {
  for spelling in in_each_case(each(other_meshes)) {
    for setting in settings + ["*.Sieve", "Mesh.*"] {
      expect problem_in("{setting.replace("*", spelling)}\npan 7\n60 40\n30 2.5")
        == Problem { mistake: :other_mesh, line: 3 }
    }
  }
}

test "under another mesh, an opening is read just when it's given in µm or mm" {
  // Each has the micrometers that a bare 1 stands for, if it gives a length.
  (heading, bare) = each(
    ("*", none),
    ("* mesh", none),
    ("* No.", none),
    ("*\nUS mesh", none),
    ("Sizes in µm\n* mesh", none),
    ("Sizes in µm\n* No.", none),
    ("Sizes in mm\nWeight by * #", none),
    ("* mesh (µm)", some(1)),
    ("* mesh\nOpening in microns", some(1)),
    ("Opening (µm)\n* sieves, lot no. A", some(1)),
    ("* No. (mm)", some(1000)),
  )
  for name in other_meshes {
    top = "{heading.replace("*", name)}\n850 µm 1"
    refusal = Problem { mistake: :other_mesh, line: top.lines().size + 1 }
    for sieve in ["250 µm", "250um", "0.25 mm"] {
      expect levels("{top}\n{sieve} 2\npan 3") == [(0, 3000), (250, 2000), (850, 1000)]
    }

    // Neither 65 nor 2.5 is a US mesh, but that isn't what's wrong with them.
    for sieve in ["60 mesh", "#60", "No. 60", "65 mesh", "2.5 mesh"] {
      expect problem_in("{top}\n{sieve} 2\npan 3") == refusal
    }

    if bare is some(microns) {
      expect levels("{top}\n{2000 / microns} 2\npan 3") == [(0, 3000), (850, 1000), (2000, 2000)]
    } else {
      for number in [4, 60, 65] { expect problem_in("{top}\n{number} 2\npan 3") == refusal }
    }
  }
}

expect levels("BSS sieve (µm)\n500 4.1\n250 30.2\npan 45.7")
  == [(0, 45_700), (250, 30_200), (500, 4100)]

expect levels("Tyler mesh\n425 µm 4.1\n0.25 mm 30.2\npan 45.7")
  == [(0, 45_700), (250, 30_200), (425, 4100)]

test "a line that could be misread is refused, by its number" {
  line =
    each("250", "250 -4", "250 lots", "250\t310\t352", "250,12,5", "250\t1,250", "250 4%", "oops")
  expect read("500 1\n{line}\npan 1") fails Problem { mistake: :unreadable(:caught), line: 2 }
}

test "a comma in a number isn't taken for the one between the columns" {
  line = each("250,1,250", "250,12,500", "250,1,250.5", "250,12,5.5")
  expect read("500 1\n{line}\npan 1") fails Problem { mistake: :unreadable(:caught), line: 2 }
}

expect read("0.5 3\npan 1") fails Problem { mistake: :odd_opening, line: 1 }
expect read("#61 3\npan 1") fails Problem { mistake: :unknown_mesh, line: 1 }
expect read("250 3\n60 mesh 4") fails Problem { mistake: :repeated, line: 2 }
expect read("250 3\npan 1\npan 1") fails Problem { mistake: :repeated, line: 3 }
expect read("250 99999999999999999999999") fails Problem { mistake: :odd_weight, line: 1 }
expect read("") fails Problem { mistake: :no_sieves(:caught), line: none }
expect read("250 3") fails Problem { mistake: :no_pan(:caught), line: none }
expect read("250 0\npan 0") fails Problem { mistake: :no_weight(:caught), line: none }

test "a stack has at most 32 sieves" {
  text = List.filled_by(33, index => "{100 + index} 1\n").join("")
  expect read(text) fails Problem { mistake: :too_many, line: 33 }
}

test "what's written reads back" (pan: Milligrams, sieves: List<Sieve>) {
  stack = stacked(pan, sieves[..min(sieves.size, max_sieves)]) else return
  expect read(write(stack)) == stack
}

// Writes thousandths with no needless zeros, unless it's to have all three decimals.
fn written(thousandths: Int, mark: Str, groups: Bool, is_padded: Bool) -> Text {
  units = if groups { (thousandths / 1000).with_commas() } else { "{thousandths / 1000}" }
  var decimals = (thousandths % 1000).zero_pad(3)
  while not is_padded and decimals.ends_with("0") { decimals.truncate(decimals.size - 1) }
  if decimals.is_empty() { units } else { "{units}{mark}{decimals}" }
}

test "however a row's numbers are written, it's read as it was meant or else refused" (
  opening: Opening,
  caught: Milligrams,
  is_padded: Bool,
) {
  for (mark, groups) in [(".", false), (".", true), (",", false)] {
    weight = written(caught, mark, groups, is_padded)
    in_microns = written(opening * 1000, mark, groups, false)
    for (unit, size) in [("µm", in_microns), ("mm", written(opening, mark, groups, is_padded))] {
      for gap in ["\t", ";", " ", ",", ", ", ": "] {
        read_back = levels("{unit}\n{size}{gap}{weight}\npan 1") catch _ {
          expect size.has(',') or weight.has(',')
          continue
        }

        expect read_back == [(0, 1000), (Int(opening), Int(caught))]
      }
    }
  }
}

test "any text is either read or refused" (before: Text, after: Text) {
  // Generated text seldom makes a whole row, so each cell is also tried beside a sound one.
  row = "{each(before, "250")} {each(after, "3")}"
  stack = read("500 1\n{row}\npan 1") catch _ { return }
  expect stack.total() >= 2000
}

test "a sheet of empty and full weights reads alike however it's written" {
  text = each(
    weighed_sheet,
    weighed_sheet.replace(" ", "\t"),
    weighed_sheet.replace(" ", "    "),
    "{weighed_sheet}\nTotal 2174.5 2274.5\n".replace("\n", "\r\n"),
    "Mesh;GROSS (g);TARE (g)\n30;416,4;412,3\n40;410,4;398,6\n60;402,1;371,9\n80;377,7;355,2\n"
      + "100;359,7;349,8\npan;308,2;286,7",
    "Tare Gross\nNo. 30 412,3 416,4\n#40,398.6, 410.4\n60 mesh: 371.9g 402.1 g\n"
      + "0,18 mm, 355,2, 377,7\n150 µm,349.8 g,0.3597 kg\n0 286.7,308.2",
  )
  expect levels(text) == sample_levels
}

expect levels("mm Empty Full kg\n0.5 0.4123 0.4248\n0.25 371.9 g 0.4199\npan 0.2867 0.2952")
  == [(0, 8500), (250, 48_000), (500, 12_500)]

expect levels("Opening,Tare,Gross\n500,412.3,424.8\n250,371.9,371.901\npan,286.7,296.7")
  == [(0, 10_000), (250, 1), (500, 12_500)]

expect levels("Opening,Tare,Gross\n500,412,424\npan,286,286") == [(0, 0), (500, 12_000)]

test "the words for the weights count wherever they are in a heading, and give the order" {
  (empty, full) = (each("Empty", "Tare"), each("Full", "Gross"))
  for (words, rows) in [
    ("{empty}\t{full}", "500 400 402.5\npan 300 307"),
    ("{full} wt/{empty}", "500 402.5 400\npan 307 300"),
    ("{empty} {full} ({full} less {empty})", "500 400 402.5\npan 300 307"),
    ("{full} {empty} ({full} less {empty})", "500 402.5 400\npan 307 300"),
  ] {
    for spelling in in_each_case(words) {
      for setting in settings {
        expect levels("{setting.replace("*", spelling)}\n{rows}") == [(0, 7000), (500, 2500)]
      }
    }
  }
}

test "the order is that of the last line that names both weights" {
  top = each(
    "Full sample\nEmpty Full",
    "Gross and tare weights\nTare Gross",
    "Empty Full\nFull sample\n\nµm g g",
  )
  expect levels("{top}\n500 400 402.5\npan 300 307") == [(0, 7000), (500, 2500)]
}

test "without both words in one heading line, a row has one weight" {
  top = each(
    "",
    "Full sample",
    "Empty Tare",
    "Full Gross",
    "Empty\nFull",
    "Before After",
    "Size g %",
    "Emptyish Full",
    "Tared Gross",
    "Hectare Full",
    "Taré Gross",
    "Empty Fully",
    "Tare Engross",
    "EmptyFull",
  )
  expect levels("{top}\n500 12.5\npan 8.5") == [(0, 8500), (500, 12_500)]
  for gap in ["\t", ";", " ", ",", ", "] {
    expect problem_in("{top}\npan 8.5\n500{gap}4.1{gap}8.2")
      == Problem { mistake: :unreadable(:caught), line: "{top}\n".lines().size + 2 }
  }
}

// Below the rows, the words change nothing.
expect levels("500 2.5\nTotal (full less empty)\npan 7") == [(0, 7000), (500, 2500)]

test "under empty and full, a row with more or fewer weights, or two readings, is refused" {
  // With either order, one of a wrong reading's weights would be large enough to be the full one.
  (heading, columns) =
    each(("Empty Full", Columns.empty_then_full), ("Full Empty", :full_then_empty))
  for line in [
    "40", "40 398.6", "40 398.6 g", "40\t\t410.4", "40;398,6;", "40,,410.4", "pan 21.5", "pan,21",
    "40 398.6 410.4 11.8", "40\t398.6\t410.4\t2%", "40,398.6,410.4,11.8", "40,398,410,12",
    "40,5,398.6,410.4", "40 398,6", "40, 398,6", "pan 21,5", "0,5 412.3", "0,5 mm 412,3",
    "0,5 412,3", "40 1,412.3", "40 1.412,3", "40 1,412 1,416", "40;1,412;1,416", "40\t1 412.3",
    "40,398,6,410,4", "40,398,410,4", "40 398,6,410.4", "40 -4 8", "40 4.1 8.2%", "40 4 lb 5 lb",
  ] {
    expect problem_in("{heading}\n500 1 1\n{line}")
      == Problem { mistake: :unreadable(columns), line: 3 }
  }
}

test problem_in {
  "Empty Full\n500 4 5\npan 300 299.9"    => Problem { mistake: :lighter_full, line: 3 }
  "Gross Tare\n500 4 5\npan 3 3"          => Problem { mistake: :lighter_full, line: 2 }
  "Empty Full kg\n500 999 1001"           => Problem { mistake: :odd_weight, line: 2 }
  "Empty Full\n500 99999999999999999999998 99999999999999999999999" => Problem { mistake: :odd_weight, line: 2 }
  "Empty Full\npan 4 5"                   => Problem { mistake: :no_sieves(:empty_then_full), line: none }
  "Empty Full\n500 4 5"                   => Problem { mistake: :no_pan(:empty_then_full), line: none }
  "Empty Full\n500 4 4\npan 3 3"          => Problem { mistake: :no_weight(:empty_then_full), line: none }
  "Empty Full\n0.5 4 5"                   => Problem { mistake: :odd_opening, line: 2 }
  "Empty Full\n250 4 5\n#60 4 5"          => Problem { mistake: :repeated, line: 3 }
  "Empty Full Cum.\n250 4 5"              => Problem { mistake: :running_totals, line: 1 }
  "Tyler mesh Empty Full\n{weighed_rows}" => Problem { mistake: :other_mesh, line: 2 }
  "Mesh Before After\n{weighed_rows}"     => Problem { mistake: :unreadable(:caught), line: 2 }
  "Mesh g %\n30 4.1 8.2\npan 45.9 91.8"   => Problem { mistake: :unreadable(:caught), line: 2 }
}

test "empty and full weights give the test that pasting their differences does" (
  pan: (Milligrams, Milligrams),
  sieves: List<(Opening, Milligrams, Milligrams)>,
  is_padded: Bool,
) {
  rows = [("pan", pan.0, pan.1)] + sieves.map(((opening, a, b)) => ("{opening}", a, b))
  for gap in ["\t", ";", " ", ",", ", "] {
    var caught = "Caught", empty_first = "Empty Full", full_first = "Gross Tare"
    for (level, a, b) in rows {
      (empty, full) = (min(a, b), max(a, b))
      (tare, gross) = (written(empty, ".", false, is_padded), written(full, ".", false, is_padded))
      caught.add("\n{level}\t{figures.weight(full - empty)}")
      empty_first.add("\n{level}{gap}{tare}{gap}{gross}")
      full_first.add("\n{level}{gap}{gross}{gap}{tare}")
    }

    for sheet in [empty_first, full_first] {
      expect problem_in(sheet)?.line == problem_in(caught)?.line
      expect (problem_in(sheet) is none) == (problem_in(caught) is none)
      if problem_in(caught) is none { expect read(sheet) == read(caught) }
    }
  }
}

fn to_four_places(units: Int) -> Text { "{units / 10_000}.{(units % 10_000).zero_pad(4)}" }

test "weights finer than a milligram are rounded as their pasted difference is" {
  empty = each(3_719_000, 4_123_004, 4_123_006, 9_999_000_007)

  // Floating point rounds some of these halves up, and others down.
  for caught in 4950..5050 {
    (tare, gross) = (to_four_places(empty), to_four_places(empty + caught))
    expect levels("Empty Full\n500 {tare} {gross}\npan 1 2")
      == levels("500 {to_four_places(caught)}\npan 1")
  }
}

test "however two weights are written, they're read as they were meant or else refused" (
  opening: Opening,
  a: Milligrams,
  b: Milligrams,
  is_padded: Bool,
) {
  gaps = ["\t", ";", " ", ",", ", ", ": "]
  for (mark, groups) in [(".", false), (".", true), (",", false)] {
    empty = written(min(a, b), mark, groups, is_padded)
    full = written(max(a, b), mark, groups, is_padded)
    in_microns = written(opening * 1000, mark, groups, false)
    for (unit, size) in [("µm", in_microns), ("mm", written(opening, mark, groups, is_padded))] {
      for (left, right) in gaps.flat_map(left => gaps.map(right => (left, right))) {
        row = "{size}{left}{empty}{right}{full}"
        read_back = levels("{unit} Empty Full\n{row}\npan\t1\t2") catch _ {
          expect left != right or "{size}{empty}{full}".has(',')
          continue
        }

        expect read_back == [(0, 1000), (Int(opening), (a - b).abs())]
      }
    }
  }
}

test "any text under empty and full is either read or refused" (cells: (Text, Text, Text)) {
  row = "{each(cells.0, "250")} {each(cells.1, "3.5")},{each(cells.2, "4.5")}"
  stack = read("Empty Full\n500 1 2\n{row}\npan 1 2") catch _ { return }
  expect stack.total() >= 2000
}

test "under a heading in both grams and kilograms, each of two weights needs its own unit" {
  heading = each("Empty (kg) Full (g)", "Empty (g) Full (kg)", "Empty Full\nµm kg grams\nTurmeric")
  top = "{heading}\n500 0.4 kg 402.5 g"
  expect levels("{top}\npan 300 g 0.307 kg") == [(0, 7000), (500, 2500)]
  for pan in ["pan 0.3 307", "pan 0.3 kg 307", "pan 0.3 307 g"] {
    expect problem_in("{top}\n{pan}") == Problem { mistake: :two_units, line: top.lines().size + 1 }
  }
}

// A later heading's unit takes the place of both, and a single weight still has the first of them.
expect levels("Sample in kg or g\nEmpty (g) Full (g)\n500 4 6\npan 3 4") == [(0, 1000), (500, 2000)]
expect levels("Caught (g) of a kg\n500 2\npan 1") == [(0, 1000), (500, 2000)]

test "a heading's “mesh” counts after “Total”, and next to a word processor's marks" {
  heading = each(
    "Total weight caught on each mesh",
    "“Mesh” Weight",
    "Sieve–mesh Weight",
    "Size（mesh） Weight",
    "Mesh\u{202f}Weight",
    "Mesh\u{2003}Weight",
  )
  expect levels("{heading}\n{caught_rows}") == sample_levels
}

expect levels("Mesh opening（µm） Weight\n500 10\n200 40\n100 30\npan 20")
  == [(0, 20_000), (100, 30_000), (200, 40_000), (500, 10_000)]

expect levels("Total weights in kg\nMesh Empty Full\n30 0.4123 0.4164\npan 0.2867 0.3082")
  == [(0, 21_500), (600, 4100)]

expect levels("Total 0.1 kg\nMesh\n{caught_rows}") == sample_levels

// Each way of naming a unit, with the micrometers and milligrams of a row of "4 2" under it.
const unit_headings: List<(Text, Int, Int)> = [
  ("mesh", 4750, 2000),
  ("mm", 4000, 2000),
  ("mesh*millimeters", 4000, 2000),
  ("mm*kg", 4000, 2_000_000),
  ("sieve*no", 4750, 2000),
]

fn expect_units_count_beside(mark: Char) {
  for (words, microns, milligrams) in unit_headings {
    for heading in ["*{words}*", "Size*{words}*weight", "Total*{words}"] {
      expect levels("{heading.replace("*", "{mark}")}\n4 2\npan 1 g")
        == [(0, 1000), (microns, milligrams)]
    }
  }

  expect levels("Mesh{mark}µm{mark}\n200 2\npan 1") == [(0, 1000), (200, 2000)]
}

test "a unit counts beside any punctuation, symbol or space" {
  (first, last) =
    each((0x20, 0xff), (0x2b0, 0x2ff), (0x2000, 0x21ff), (0x3000, 0x3020), (0xfe10, 0xffef))
  for code in first..=last {
    mark = Char.of(code) else continue
    if unicode.is_punctuation_or_symbol(mark) or mark.is_space() { expect_units_count_beside(mark) }
  }
}

test "a unit counts beside a footnote's mark, or one that can't be seen" {
  expect_units_count_beside(each('¹', 'ᵃ', 'ʼ', '\u{200b}', '\u{200e}', '\u{2060}', '\u{feff}'))
}

test "a unit counts wherever it is in a heading" {
  for (words, microns, milligrams) in unit_headings {
    for setting in settings {
      heading = setting.replace(",g", "").replace("*", words.replace("*", " "))
      expect levels("{heading}\n4 2\npan 1 g") == [(0, 1000), (microns, milligrams)]
    }
  }
}

test "a first column of “No.” is a mesh, whatever marks touch it" {
  heading = each("“No.” Weight", "\u{feff}No.\tWeight", "«No»;Weight", "No\u{202f}\tWeight")
  expect levels("{heading}\n{caught_rows}") == sample_levels
}

test "a unit's letters within a word aren't a unit" {
  word = each("Medi\u{ad}um", "Meshed", "Éum", "Re\u{301}um", "Kgé", "Total maximum", "#\tWeight")
  expect levels("{word}\n200 2\npan 1") == [(0, 1000), (200, 2000)]
}

test "a figure in a “Total” line keeps its own unit, and the line's other units count" {
  total = each(
    "0.1 kg",
    "0,1kg",
    "0.1\u{202f}kg",
    "0.1 (kg)",
    "\t0.1\tkg",
    "(kg): 0.1",
    "weight in kilograms\t0.1",
    "2.1 kg 2.2 kg",
    "100 g",
    "under 45 µm: 7 g",
    "over 0.6mm 4.1",
  )
  for top in ["Total {total}\nMesh", "Mesh\nTotal {total}", "Total {total}, by mesh"] {
    expect levels("{top}\n{caught_rows}") == sample_levels
  }

  for top in ["kg\nTotal {total}", "Total {total}, with weights in kg"] {
    expect levels("{top}\n200 2\npan 1 g") == [(0, 1000), (200, 2_000_000)]
  }
}

expect levels("Total weights in kg (100 g sample)\n200 2\npan 1 g") == [(0, 1000), (200, 2_000_000)]

// Below the first row, a "Total" line isn't a heading.
expect levels("500 2\nTotal in kg by mesh\n250 3\npan 1") == [(0, 1000), (250, 3000), (500, 2000)]

// One mesh number alone is taken as micrometers, and so are two beside a number that isn't one.
expect levels("500 12.5\npan 8.5") == [(0, 8500), (500, 12_500)]

expect levels("500 2.5\n250 40\n45 3\npan 7") == [(0, 7000), (45, 3000), (250, 40_000), (500, 2500)]

// The numbers of ASTM E11's sieves, written out apart from the page's own table.
const us_meshes: List<Int> = [
  4, 5, 6, 7, 8, 10, 12, 14, 16, 18, 20, 25, 30, 35, 40, 45, 50, 60, 70, 80, 100, 120, 140, 170,
  200, 230, 270, 325, 400, 450, 500, 635,
]

fn asks_for_a_unit(text: Str) -> Bool {
  problem_in(text) is some(problem) and problem.mistake.advice().contains("“µm” in a heading")
}

type MeshPlace = Int where 0 <= it < 32
type Written = bare_mesh(MeshPlace) | bare(Opening) | with_unit(Opening)

test "a unit is asked for just when two or more openings lack one, and all of those are meshes" (
  stack: List<Written>,
) {
  var rows = List<(Int, Str)>()
  for written in stack[..min(stack.size, 8)] {
    row = match written {
      :bare_mesh(place) => (us_meshes[place], "")
      :bare(opening) => (Int(opening), "")
      :with_unit(opening) => (Int(opening), " µm")
    }

    if not rows.any(other => other.0 == row.0) { rows.push(row) }
  }

  bare = rows.filter(row => row.1 == "").map(row => row.0)
  is_doubtful = bare.size >= 2 and bare.all(number => us_meshes.has(number))
  for (columns, weights) in [("Weight (kg)", "2"), ("Empty Full", "1 3")] {
    text = rows.map(((number, unit)) => "{number}{unit} {weights}\n").join("") + "pan {weights}"
    expect asks_for_a_unit("US Sieve {columns}\n{text}") == is_doubtful
    if not is_doubtful {
      expect outcome_of("US Sieve {columns}\n{text}") == outcome_of("µm {columns}\n{text}")
    }

    for unit in ["µm", "mm", "Mesh", "Sieve No.", "Tyler"] {
      expect not asks_for_a_unit("{unit} {columns}\n{text}")
    }
  }
}

fn outcome_of(text: Str) -> (List<(Int, Int)>, Problem?) {
  (levels(text) catch _ { [] }, problem_in(text))
}

test "any two bare meshes are refused, even those that couldn't be read as micrometers" {
  for coarse in us_meshes {
    for fine in us_meshes.filter(other => other != coarse) {
      expect asks_for_a_unit("{coarse} 1\n{fine}.0 2\npan 3")
      expect asks_for_a_unit("{max(coarse, 20)} µm 1\n{coarse} 1\n{fine} 2\npan 3")
    }
  }
}

test "a mistake that no heading would mend is still pointed out by its line" {
  (text, mistake, line) = each(
    ("10 1\npan 3", Mistake.odd_opening, 1),
    ("10 1\n18 1\n250 2\npan 3", Mistake.odd_opening, 1),
    ("10 1\n18.5 1\npan 3", Mistake.odd_opening, 1),
    ("10 1\noops", Mistake.odd_opening, 1),
    ("30 1\n30 2\npan 3", Mistake.repeated, 2),
    ("30 1\n40 2\n60 lots\npan 3", Mistake.unreadable(:caught), 3),
  )
  expect problem_in(text) == Problem { mistake, line }
}

test "the last test of any mesh numbers in micrometers reads back" {
  stack = read("µm\n{caught_rows}")
  expect read(write(stack)) == stack
}

// A total that's off by up to a twentieth, in steps of 0.1%, and then by up to 2 mg.
type Thousandths = Int where 950 <= it <= 1050
type Slip = Int where -2 <= it <= 2

test "a last total is accepted just when it's within 2%, and never changes the test" (
  pan: Milligrams,
  top: Milligrams,
  tare: Milligrams,
  part: Thousandths,
  slip: Slip,
) {
  (caught, empty) = (pan / 2 + top / 2 + 1, tare / 4)
  total = max(0, caught * 1000 / part + slip)
  is_near = 98 * total <= 100 * caught <= 102 * total
  rows = [("250", top / 2 + 1, empty), ("pan", pan / 2, empty), ("Total", total, 2 * empty)]
  plain = rows.map(((level, weight, _)) => "{level} {figures.weight(weight)}")
  sheet = rows.map(
    ((level, weight, own)) => "{level} {figures.weight(own)} {figures.weight(own + weight)}"
  )
  for lines in [
    ["Caught"] + plain,
    ["Empty Full"] + sheet,
    ["Empty Full"] + sheet[..2] + plain[2..],
  ] {
    text = lines.join("\n")
    expect problem_in(text)?.line == if is_near { none } else { some(4) }
    if is_near { expect read(text) == read(lines[..3].join("\n")) }
  }
}

// Each has the ways of writing a total of 1,250 g, below rows that come to that.
const totaled: List<(Text, List<Text>)> = [
  (
    "g\n250 1000\npan 250",
    [
      "Total 1250",
      "TOTAL: 1250.0 g",
      "total\t1250,0",
      " Total;1250;",
      "Total,1250",
      "Total = 1250",
      "Total:\t1250\t",
      "Total 1.25 kg",
      "Total\u{202f}1250\u{202f}g",
      "Total 1,250",
      "Total 1,250.0",
      "Total\t1,250 kg",
      "Total 1250\r\n\r\n \t\u{a0}\n",
    ],
  ),
  ("kg\n250 1\npan 0.25", ["Total 1.25", "Total;1,25", "Total;1,250", "Total 1250 g"]),
  (
    "Gross Tare\n250 1400 400\npan 550 300",
    [
      "Total 1950 700", "Total:\t1950\t700", "Total,1950,700", "Total;1950,0;700,0", "Total 1250",
      "Total 1.95 kg 700 g", "Total\t1,950.0\t700.0", "Total\t\t1250", "Total,,1250,",
    ],
  ),
]

test "however a last total is written, it's checked" {
  for (top, totals) in totaled {
    for total in totals {
      expect levels("{top}\n{total}") == [(0, 250_000), (250, 1_000_000)]
      extra = if top.starts_with("Gross") { "200 g 100 g" } else { "100 g" }
      expect problem_in("{top}\n300 µm {extra}\n{total}")?.line == 5
    }
  }
}

test "any other “Total” line isn't checked" {
  ending = each(
    "pan 7\nTotal",
    "pan 7\nTotal 100%",
    "pan 7\nTotal 50 100",
    "pan 7\nTotal loss 0.4",
    "pan 7\nTotals 50",
    "pan 7\nTotal 50 lb",
    "pan 7\nTotal 50\nTotal 9.5",
    "pan 7\nTotal 50\nTotal checked",
    "Total 50\npan 7",
  )
  expect levels("Total 50\n250 2.5\n{ending}") == [(0, 7000), (250, 2500)]
}

test "a total can be more than a row may weigh, but can't be nothing, negative or beyond counting" {
  expect levels("kg\n250 900\npan 900\nTotal 1800").size == 2
  for total in ["0", "0 0", "10 9", "9".repeat(30)] {
    expect problem_in("Empty Full\n250 4 4.5\npan 5 5.5\nTotal {total}")?.line == 4
  }
}

test "under a heading in both grams and kilograms, a total's weights need their units too" {
  top = "Empty (kg) Full (g)\n500 0.4 kg 402.5 g\npan 0.3 kg 307 g"
  expect levels("{top}\nTotal 0.7 kg 709.5 g") == [(0, 7000), (500, 2500)]
  expect problem_in("{top}\nTotal 0.7 709.5") == Problem { mistake: :two_units, line: 4 }
}

// A missing pan is named, since that says more than the total does.
expect problem_in("250 3\nTotal 10") == Problem { mistake: :no_pan(:caught) }

test "the pan may be called the receiver, the bottom or the base" {
  text =
    each("Mesh\n30 4.1 gm\nReceiver 21.5", "Mesh Tare Gross\n30 412.3 416.4\nBottom 286.7 308.2")
  expect levels(text) == [(0, 21_500), (600, 4100)]
  expect problem_in("Mesh\n30 4.1\nbase 20\npan 1.5") == Problem { mistake: :repeated, line: 4 }
}

test "a screen's number, or a standard's, is a mesh" {
  heading = each("Screen No. Weight", "ASTM No.", "U.S. Standard No.")
  expect levels("{heading}\n{caught_rows}") == sample_levels
}

test "a row may have 80 bytes, and no more" {
  (heading, spaces, weights, pan, mistake) = each(
    ("Mesh", 75, "4.1", "21.5", Mistake.unreadable(:caught)),
    ("Mesh Tare Gross", 67, "412.3 416.4", "286.7 308.2", Mistake.unreadable(:empty_then_full)),
  )
  row = "30{" ".repeat(spaces)}{weights}"
  expect levels("{heading}\n{row}\npan {pan}") == [(0, 21_500), (600, 4100)]
  expect problem_in("{heading}\n{row.replace("30", "30 ")}\npan {pan}")
    == Problem { mistake, line: 2 }
}

test "a unit of weight that isn't known means nothing in a heading, and is refused in a row" {
  unit = each("lb", "kgs", "gms")
  expect levels("Mesh {unit}\n30 4.1\npan 21.5") == [(0, 21_500), (600, 4100)]
  expect problem_in("Mesh\n30 4.1 {unit}\npan 21.5")
    == Problem { mistake: :unreadable(:caught), line: 2 }
}

test "three decimals are refused after a comma, and read after a point" {
  text = "Mesh;Tare;Gross\n30;412,300;416,401\npan;286,700;308,200"
  expect problem_in(text) == Problem { mistake: :unreadable(:empty_then_full), line: 2 }
  expect levels(text.replace(",", ".")) == [(0, 21_500), (600, 4101)]
}

test "a line with a digit is a row, though its words for the weights still count" {
  expect problem_in("Mesh Empty (W1) Full (W2)\n{weighed_rows}")
    == Problem { mistake: :unreadable(:empty_then_full), line: 1 }
}

test "an empty cell is skipped, and “net” means nothing in a heading" {
  top = each("Mesh Gross Tare\n30\t416.4\t\t4.1", "Mesh Gross Net (less tare)\n30 416.4 4.1")
  expect levels("{top}\npan 2 1") == [(0, 1000), (600, 412_300)]
}

test "a point is never between thousands, and a line's only comma may part its two cells" {
  expect levels("Mesh;Weight\n60;1.250\npan;980") == [(0, 980_000), (250, 1250)]
  expect levels("Opening (mm)\n1,18\npan 21,5") == [(0, 21_500), (1000, 18_000)]
}

test "of two weights that are both wrong, the one that's written first is named" {
  top = each("Empty (kg) Full (g)", "Full (kg) Empty (g)")
  expect problem_in("{top}\n500 2000 kg 5") == Problem { mistake: :odd_weight, line: 2 }
  expect problem_in("{top}\n500 5 2000 kg") == Problem { mistake: :two_units, line: 2 }
}

test "a unit of weight before several figures belongs to the first that has none after it" {
  expect levels("Total kg 100 g 5\n200 2\npan 1 g") == [(0, 1000), (200, 2000)]
  expect levels("Total kg 100 g\n200 2\npan 1 g") == [(0, 1000), (200, 2_000_000)]
}

test "a total is checked if its weight would fit in the pan's row" {
  text = "250 1\npan 3\nTotal 9.{"0".repeat(74)}"
  expect problem_in(text) == Problem { mistake: :wrong_total(4000, 9000), line: 3 }
  expect problem_in("{text}0") is none
}
