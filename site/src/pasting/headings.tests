import unicode
import ./mistakes { Problem }
import ../sheets { caught_rows, levels, problem_in, sample_levels, weighed_rows }

// The ways in which a word can stand in a heading, which is where the * is.
const placements: List<Text> = [
  "*", "Size\t* %", "Size,*,g", "%*", "(*)", "*. wt", "Wt.*", "wt_*", "Size/*", "“*”", "Size—*",
  "*’s", "%\u{a0}*", "%\u{202f}*", "\u{feff}*", "Total *", "Total of 200 g, *",
]

fn in_each_case(word: Str) -> List<Text> { [word, word.lower_ascii(), word.upper_ascii()] }

// Which lines are headings

test "a line with a digit is a row, though its words for the weights still count" {
  expect problem_in("Mesh Empty (W1) Full (W2)\n{weighed_rows}")
    == Problem { mistake: :unreadable(:empty_then_full), line: 1 }
}

// Below the rows, a total isn't a heading.
expect levels("500 2.5\npan 7\nTotal (cum.) 9.5") == [(0, 7000), (500, 2500)]

// Below the rows, the words for two weights change nothing.
expect levels("500 2.5\nTotal (full less empty)\npan 7") == [(0, 7000), (500, 2500)]

// Below the first row, a "Total" line isn't a heading.
expect levels("500 2\nTotal in kg by mesh\n250 3\npan 1") == [(0, 1000), (250, 3000), (500, 2000)]

// Units

test "a heading's units are taken as they're meant" {
  text = each(
    "Lot no. A\nOpening\tWeight\n500 µm\t2.5\n200\t40\npan\t7",
    "Mesh size (micrometers)\tWeight\n500\t2.5\n200\t40\npan\t7",
    "Opening\tWeight (kg)\n500 µm\t0.0025\n200\t0.04\npan\t7 g",
  )
  expect levels(text) == [(0, 7000), (200, 40_000), (500, 2500)]
}

test "each column is in its heading's unit, whatever the title and the other column say" {
  title =
    each("", "Turmeric, no drying\n", "No drying\n", "Batch no.\n", "Sample # B\n", "# Mill\n")

  // Each of these numbers is a mesh too, so a wrong unit wouldn't be refused.
  (openings, number, microns) = each(
    ("Opening", "200", 200),
    ("Mesh opening (µm)", "200", 200),
    ("Mesh size in microns", "200", 200),
    ("Mesh size, micrometres", "200", 200),
    ("Mesh opening (mm)", "4", 4000),
    ("Mesh size in millimeters", "4", 4000),
    ("Mesh", "200", 75),
    ("No.", "200", 75),
    ("U.S. No.", "200", 75),
    ("Sieve no", "200", 75),
    ("Sieve #", "200", 75),
    ("Sieve number", "200", 75),
  )
  (weights, milligrams) =
    each(("Weight", 1500), ("Weight (g)", 1500), ("kg", 1_500_000), ("Kilograms caught", 1_500_000))
  heading = "{openings}\t{weights}\n"
  top = each(title + heading, heading + title)
  expect levels("{top}{number}\t1.5\npan\t2 g") == [(0, 2000), (microns, milligrams)]
}

test "a screen's number, or a standard's, is a mesh" {
  heading = each("Screen No. Weight", "ASTM No.", "U.S. Standard No.")
  expect levels("{heading}\n{caught_rows}") == sample_levels
}

test "a first column of “No.” is a mesh, whatever marks touch it" {
  heading = each("“No.” Weight", "\u{feff}No.\tWeight", "«No»;Weight", "No\u{202f}\tWeight")
  expect levels("{heading}\n{caught_rows}") == sample_levels
}

test "a unit of weight that isn't known means nothing in a heading, and is refused in a row" {
  unit = each("lb", "kgs", "gms")
  expect levels("Mesh {unit}\n30 4.1\npan 21.5") == [(0, 21_500), (600, 4100)]
  expect problem_in("Mesh\n30 4.1 {unit}\npan 21.5")
    == Problem { mistake: :unreadable(:caught), line: 2 }
}

test "a heading's “mesh” counts after “Total”, and next to a word processor's marks" {
  heading = each(
    "Total weight caught on each mesh",
    "“Mesh” Weight",
    "Sieve–mesh Weight",
    "Size（mesh） Weight",
    "Mesh\u{202f}Weight",
    "Mesh\u{2003}Weight",
  )
  expect levels("{heading}\n{caught_rows}") == sample_levels
}

expect levels("Mesh opening（µm） Weight\n500 10\n200 40\n100 30\npan 20")
  == [(0, 20_000), (100, 30_000), (200, 40_000), (500, 10_000)]

expect levels("Total weights in kg\nMesh Empty Full\n30 0.4123 0.4164\npan 0.2867 0.3082")
  == [(0, 21_500), (600, 4100)]

// Each way of naming a unit, with the micrometers and milligrams of a row of "4 2" under it.
const unit_headings: List<(Text, Int, Int)> = [
  ("mesh", 4750, 2000),
  ("mm", 4000, 2000),
  ("mesh*millimeters", 4000, 2000),
  ("mm*kg", 4000, 2_000_000),
  ("sieve*no", 4750, 2000),
]

fn expect_units_count_beside(mark: Char) {
  for (words, microns, milligrams) in unit_headings {
    for heading in ["*{words}*", "Size*{words}*weight", "Total*{words}"] {
      expect levels("{heading.replace("*", "{mark}")}\n4 2\npan 1 g")
        == [(0, 1000), (microns, milligrams)]
    }
  }

  expect levels("Mesh{mark}µm{mark}\n200 2\npan 1") == [(0, 1000), (200, 2000)]
}

test "a unit counts beside any punctuation, symbol or space" {
  (first, last) =
    each((0x20, 0xff), (0x2b0, 0x2ff), (0x2000, 0x21ff), (0x3000, 0x3020), (0xfe10, 0xffef))
  for code in first..=last {
    mark = Char.of(code) else continue
    if unicode.is_punctuation_or_symbol(mark) or mark.is_space() { expect_units_count_beside(mark) }
  }
}

test "a unit counts beside a footnote's mark, or one that can't be seen" {
  expect_units_count_beside(each('¹', 'ᵃ', 'ʼ', '\u{200b}', '\u{200e}', '\u{2060}', '\u{feff}'))
}

test "a unit counts wherever it is in a heading" {
  for (words, microns, milligrams) in unit_headings {
    for placement in placements {
      heading = placement.replace(",g", "").replace("*", words.replace("*", " "))
      expect levels("{heading}\n4 2\npan 1 g") == [(0, 1000), (microns, milligrams)]
    }
  }
}

test "a unit's letters within a word aren't a unit" {
  word = each("Medi\u{ad}um", "Meshed", "Éum", "Re\u{301}um", "Kgé", "Total maximum", "#\tWeight")
  expect levels("{word}\n200 2\npan 1") == [(0, 1000), (200, 2000)]
}

// A figure's own unit

test "a figure in a “Total” line keeps its own unit, and the line's other units count" {
  total = each(
    "0.1 kg",
    "0,1kg",
    "0.1\u{202f}kg",
    "0.1 (kg)",
    "\t0.1\tkg",
    "(kg): 0.1",
    "weight in kilograms\t0.1",
    "2.1 kg 2.2 kg",
    "100 g",
    "under 45 µm: 7 g",
    "over 0.6mm 4.1",
  )
  for top in ["Total {total}\nMesh", "Mesh\nTotal {total}", "Total {total}, by mesh"] {
    expect levels("{top}\n{caught_rows}") == sample_levels
  }

  for top in ["kg\nTotal {total}", "Total {total}, with weights in kg"] {
    expect levels("{top}\n200 2\npan 1 g") == [(0, 1000), (200, 2_000_000)]
  }
}

expect levels("Total 0.1 kg\nMesh\n{caught_rows}") == sample_levels

expect levels("Total weights in kg (100 g sample)\n200 2\npan 1 g") == [(0, 1000), (200, 2_000_000)]

test "a unit of weight before several figures belongs to the first that has none after it" {
  expect levels("Total kg 100 g 5\n200 2\npan 1 g") == [(0, 1000), (200, 2000)]
  expect levels("Total kg 100 g\n200 2\npan 1 g") == [(0, 1000), (200, 2_000_000)]
}

// Running totals

test "a word for running totals is refused wherever it is in a heading, whatever follows" {
  // Text that's copied from a PDF may have one character for "fi".
  word = each("Cumulative", "Cum", "Passing", "Finer", "ﬁner", "Undersize")
  (above, line) = each(("", 1), ("Turmeric\n\nMesh\n", 4))
  for spelling in in_each_case(word) {
    for placement in placements + ["Lot 12, *"] {
      for below in ["", "500 96", "Size (µm)\n500 4\npan 100", "oops 1 2"] {
        heading = placement.replace("*", spelling)
        expect problem_in("{above}{heading}\n{below}") == Problem { mistake: :running_totals, line }
      }
    }
  }
}

test "any other word in a heading leaves the rows as weights caught on US sieves" {
  word = each(
    "% retained",
    "Cumin",
    "Curcuma",
    "Cumé",
    "Pass",
    "Bypassing",
    "Refiner",
    "Undersized",
    "cu.m",
    "Styler",
    "Lbs.",
    "ABS",
    "A.B.S.",
    "B.Sc.",
    "BSI",
    "Lot B",
    "Lot B, S",
    "U.S.",
  )
  for spelling in in_each_case(word) {
    for placement in placements {
      expect levels("{placement.replace("*", spelling)}\n500 2.5\n60 mesh 40\npan 7")
        == [(0, 7000), (250, 40_000), (500, 2500)]
    }
  }
}

expect levels("Cumin, second pass\nMesh % retained\n30 4.1\n40 11.8\n60 30.2\npan 53.9")
  == [(0, 53_900), (250, 30_200), (425, 11_800), (600, 4100)]

// Other meshes

const other_meshes: List<Text> = [
  "Tyler", "BSS", "BS", "B.S.S.", "B.S.S", "B. S. S.", "B.S.", "B.S", "B. S.", "A. B.S.",
]

test "a bare number is refused wherever a heading names another mesh" {
  for spelling in in_each_case(each(other_meshes)) {
    for placement in placements + ["*.Sieve", "Mesh.*"] {
      expect problem_in("{placement.replace("*", spelling)}\npan 7\n60 40\n30 2.5")
        == Problem { mistake: :other_mesh, line: 3 }
    }
  }
}

test "under another mesh, an opening is read just when it's given in µm or mm" {
  // Each has the micrometers that a bare 1 stands for, if it gives a length.
  (heading, bare) = each(
    ("*", none),
    ("* mesh", none),
    ("* No.", none),
    ("*\nUS mesh", none),
    ("Sizes in µm\n* mesh", none),
    ("Sizes in µm\n* No.", none),
    ("Sizes in mm\nWeight by * #", none),
    ("* mesh (µm)", some(1)),
    ("* mesh\nOpening in microns", some(1)),
    ("Opening (µm)\n* sieves, lot no. A", some(1)),
    ("* No. (mm)", some(1000)),
  )
  for name in other_meshes {
    top = "{heading.replace("*", name)}\n850 µm 1"
    refusal = Problem { mistake: :other_mesh, line: top.lines().size + 1 }
    for sieve in ["250 µm", "250um", "0.25 mm"] {
      expect levels("{top}\n{sieve} 2\npan 3") == [(0, 3000), (250, 2000), (850, 1000)]
    }

    // Neither 65 nor 2.5 is a US mesh, but that isn't what's wrong with them.
    for sieve in ["60 mesh", "#60", "No. 60", "65 mesh", "2.5 mesh"] {
      expect problem_in("{top}\n{sieve} 2\npan 3") == refusal
    }

    if bare is some(microns) {
      expect levels("{top}\n{2000 / microns} 2\npan 3") == [(0, 3000), (850, 1000), (2000, 2000)]
    } else {
      for number in [4, 60, 65] { expect problem_in("{top}\n{number} 2\npan 3") == refusal }
    }
  }
}

expect levels("BSS sieve (µm)\n500 4.1\n250 30.2\npan 45.7")
  == [(0, 45_700), (250, 30_200), (500, 4100)]

expect levels("Tyler mesh\n425 µm 4.1\n0.25 mm 30.2\npan 45.7")
  == [(0, 45_700), (250, 30_200), (425, 4100)]

// The words for two weights

test "the words for the weights count wherever they are in a heading, and give the order" {
  (empty, full) = (each("Empty", "Tare"), each("Full", "Gross"))
  for (words, rows) in [
    ("{empty}\t{full}", "500 400 402.5\npan 300 307"),
    ("{full} wt/{empty}", "500 402.5 400\npan 307 300"),
    ("{empty} {full} ({full} less {empty})", "500 400 402.5\npan 300 307"),
    ("{full} {empty} ({full} less {empty})", "500 402.5 400\npan 307 300"),
  ] {
    for spelling in in_each_case(words) {
      for placement in placements {
        expect levels("{placement.replace("*", spelling)}\n{rows}") == [(0, 7000), (500, 2500)]
      }
    }
  }
}

test "the order is that of the last line that names both weights" {
  top = each(
    "Full sample\nEmpty Full",
    "Gross and tare weights\nTare Gross",
    "Empty Full\nFull sample\n\nµm g g",
  )
  expect levels("{top}\n500 400 402.5\npan 300 307") == [(0, 7000), (500, 2500)]
}

test "without both words in one heading line, a row has one weight" {
  top = each(
    "",
    "Full sample",
    "Empty Tare",
    "Full Gross",
    "Empty\nFull",
    "Before After",
    "Size g %",
    "Emptyish Full",
    "Tared Gross",
    "Hectare Full",
    "Taré Gross",
    "Empty Fully",
    "Tare Engross",
    "EmptyFull",
  )
  expect levels("{top}\n500 12.5\npan 8.5") == [(0, 8500), (500, 12_500)]
  for gap in ["\t", ";", " ", ",", ", "] {
    expect problem_in("{top}\npan 8.5\n500{gap}4.1{gap}8.2")
      == Problem { mistake: :unreadable(:caught), line: "{top}\n".lines().size + 2 }
  }
}

// Both grams and kilograms

test "under a heading in both grams and kilograms, each of two weights needs its own unit" {
  heading = each("Empty (kg) Full (g)", "Empty (g) Full (kg)", "Empty Full\nµm kg grams\nTurmeric")
  top = "{heading}\n500 0.4 kg 402.5 g"
  expect levels("{top}\npan 300 g 0.307 kg") == [(0, 7000), (500, 2500)]
  for pan in ["pan 0.3 307", "pan 0.3 kg 307", "pan 0.3 307 g"] {
    expect problem_in("{top}\n{pan}") == Problem { mistake: :two_units, line: top.lines().size + 1 }
  }
}

// A later heading's unit takes the place of both, and a single weight still has the first of them.
expect levels("Sample in kg or g\nEmpty (g) Full (g)\n500 4 6\npan 3 4") == [(0, 1000), (500, 2000)]
expect levels("Caught (g) of a kg\n500 2\npan 1") == [(0, 1000), (500, 2000)]

test "of two weights that are both wrong, the one that's written first is named" {
  top = each("Empty (kg) Full (g)", "Full (kg) Empty (g)")
  expect problem_in("{top}\n500 2000 kg 5") == Problem { mistake: :odd_weight, line: 2 }
  expect problem_in("{top}\n500 5 2000 kg") == Problem { mistake: :two_units, line: 2 }
}
