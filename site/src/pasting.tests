// The rules for a whole sheet. Those for its headings, rows and total are tested in pasting/.
import ./sheets {
  caught_rows, levels, problem_in, sample_levels, weighed_rows, weighed_sheet, written,
}

// The stack

test "the same test reads alike however it's written" {
  text = each(
    "500\t2.5\n250\t40\nPan\t7",
    "Sieve,Retained\r\n500,2.5\r\n250,40\r\npan,7\r\nTotal,49.5\r\n",
    "pan 7 g\n\n250 µm, 40 g\n500um: 2.5g",
    "0,5 mm 2,5\n0,250 mm 0.04 kg\n0 7",
    "0,5 mm, 2,5\n250,40,\npan, 7,0",
    "Opening (mm);Weight\n0,5;2,5\n0,25;40\npan;7",
    "Mesh\tWeight\n35\t2.5\n60\t40\npan\t7",
    "Sieve No.\tWeight\n35\t2.5\n60\t40\npan\t7",
    "Hammer mill\nMesh opening (µm)\tWeight\n500\t2.5\n250\t40\npan\t7",
    "#35 2.5\n60 mesh 40\npan 7",
    "35# 2.5\n60 no 40\npan 7",
    "No. 35 2.5\nMesh 60 40\npan 7",
  )
  expect levels(text) == [(0, 7000), (250, 40_000), (500, 2500)]
}

test "the pan may be called the receiver, the bottom or the base" {
  text =
    each("Mesh\n30 4.1 gm\nReceiver 21.5", "Mesh Tare Gross\n30 412.3 416.4\nBottom 286.7 308.2")
  expect levels(text) == [(0, 21_500), (600, 4100)]
  expect problem_in("Mesh\n30 4.1\nbase 20\npan 1.5") == Problem { mistake: :repeated, line: 4 }
}

expect read("0.5 3\npan 1") fails Problem { mistake: :odd_opening, line: 1 }
expect read("#61 3\npan 1") fails Problem { mistake: :unknown_mesh, line: 1 }
expect read("250 3\n60 mesh 4") fails Problem { mistake: :repeated, line: 2 }
expect read("250 3\npan 1\npan 1") fails Problem { mistake: :repeated, line: 3 }
expect read("250 99999999999999999999999") fails Problem { mistake: :odd_weight, line: 1 }
expect read("") fails Problem { mistake: :no_sieves(:caught), line: none }
expect read("250 3") fails Problem { mistake: :no_pan(:caught), line: none }
expect read("250 0\npan 0") fails Problem { mistake: :no_weight(:caught), line: none }

test "a stack has at most 32 sieves" {
  text = List.filled_by(33, index => "{100 + index} 1\n").join("")
  expect read(text) fails Problem { mistake: :too_many, line: 33 }
}

// Empty and full weights

test "a sheet of empty and full weights reads alike however it's written" {
  text = each(
    weighed_sheet,
    weighed_sheet.replace(" ", "\t"),
    weighed_sheet.replace(" ", "    "),
    "{weighed_sheet}\nTotal 2174.5 2274.5\n".replace("\n", "\r\n"),
    "Mesh;GROSS (g);TARE (g)\n30;416,4;412,3\n40;410,4;398,6\n60;402,1;371,9\n80;377,7;355,2\n"
      + "100;359,7;349,8\npan;308,2;286,7",
    "Tare Gross\nNo. 30 412,3 416,4\n#40,398.6, 410.4\n60 mesh: 371.9g 402.1 g\n"
      + "0,18 mm, 355,2, 377,7\n150 µm,349.8 g,0.3597 kg\n0 286.7,308.2",
  )
  expect levels(text) == sample_levels
}

expect levels("mm Empty Full kg\n0.5 0.4123 0.4248\n0.25 371.9 g 0.4199\npan 0.2867 0.2952")
  == [(0, 8500), (250, 48_000), (500, 12_500)]

expect levels("Opening,Tare,Gross\n500,412.3,424.8\n250,371.9,371.901\npan,286.7,296.7")
  == [(0, 10_000), (250, 1), (500, 12_500)]

expect levels("Opening,Tare,Gross\n500,412,424\npan,286,286") == [(0, 0), (500, 12_000)]

test problem_in {
  "Empty Full\n500 4 5\npan 300 299.9"    => Problem { mistake: :lighter_full, line: 3 }
  "Gross Tare\n500 4 5\npan 3 3"          => Problem { mistake: :lighter_full, line: 2 }
  "Empty Full kg\n500 999 1001"           => Problem { mistake: :odd_weight, line: 2 }
  "Empty Full\n500 99999999999999999999998 99999999999999999999999" => Problem { mistake: :odd_weight, line: 2 }
  "Empty Full\npan 4 5"                   => Problem { mistake: :no_sieves(:empty_then_full), line: none }
  "Empty Full\n500 4 5"                   => Problem { mistake: :no_pan(:empty_then_full), line: none }
  "Empty Full\n500 4 4\npan 3 3"          => Problem { mistake: :no_weight(:empty_then_full), line: none }
  "Empty Full\n0.5 4 5"                   => Problem { mistake: :odd_opening, line: 2 }
  "Empty Full\n250 4 5\n#60 4 5"          => Problem { mistake: :repeated, line: 3 }
  "Empty Full Cum.\n250 4 5"              => Problem { mistake: :running_totals, line: 1 }
  "Tyler mesh Empty Full\n{weighed_rows}" => Problem { mistake: :other_mesh, line: 2 }
  "Mesh Before After\n{weighed_rows}"     => Problem { mistake: :unreadable(:caught), line: 2 }
  "Mesh g %\n30 4.1 8.2\npan 45.9 91.8"   => Problem { mistake: :unreadable(:caught), line: 2 }
}

test "empty and full weights give the test that pasting their differences does" (
  pan: (Milligrams, Milligrams),
  sieves: List<(Opening, Milligrams, Milligrams)>,
  is_padded: Bool,
) {
  rows = [("pan", pan.0, pan.1)] + sieves.map(((opening, a, b)) => ("{opening}", a, b))
  for gap in ["\t", ";", " ", ",", ", "] {
    var caught = "Caught", empty_first = "Empty Full", full_first = "Gross Tare"
    for (level, a, b) in rows {
      (empty, full) = (min(a, b), max(a, b))
      (tare, gross) = (written(empty, ".", false, is_padded), written(full, ".", false, is_padded))
      caught.add("\n{level}\t{figures.weight(full - empty)}")
      empty_first.add("\n{level}{gap}{tare}{gap}{gross}")
      full_first.add("\n{level}{gap}{gross}{gap}{tare}")
    }

    for sheet in [empty_first, full_first] {
      expect problem_in(sheet)?.line == problem_in(caught)?.line
      expect (problem_in(sheet) is none) == (problem_in(caught) is none)
      if problem_in(caught) is none { expect read(sheet) == read(caught) }
    }
  }
}

fn to_four_places(units: Int) -> Text { "{units / 10_000}.{(units % 10_000).zero_pad(4)}" }

test "weights finer than a milligram are rounded as their pasted difference is" {
  empty = each(3_719_000, 4_123_004, 4_123_006, 9_999_000_007)

  // Floating point rounds some of these halves up, and others down.
  for caught in 4950..5050 {
    (tare, gross) = (to_four_places(empty), to_four_places(empty + caught))
    expect levels("Empty Full\n500 {tare} {gross}\npan 1 2")
      == levels("500 {to_four_places(caught)}\npan 1")
  }
}

// Openings with no unit

// One mesh number alone is taken as micrometers, and so are two beside a number that isn't one.
expect levels("500 12.5\npan 8.5") == [(0, 8500), (500, 12_500)]

expect levels("500 2.5\n250 40\n45 3\npan 7") == [(0, 7000), (45, 3000), (250, 40_000), (500, 2500)]

// The numbers of ASTM E11's sieves, written out apart from the page's own table.
const us_meshes: List<Int> = [
  4, 5, 6, 7, 8, 10, 12, 14, 16, 18, 20, 25, 30, 35, 40, 45, 50, 60, 70, 80, 100, 120, 140, 170,
  200, 230, 270, 325, 400, 450, 500, 635,
]

fn asks_for_a_unit(text: Str) -> Bool {
  problem_in(text) is some(problem) and problem.mistake.advice().contains("“µm” in a heading")
}

fn outcome_of(text: Str) -> (List<(Int, Int)>, Problem?) {
  (levels(text) catch _ { [] }, problem_in(text))
}

type MeshPlace = Int where 0 <= it < 32
type Written = bare_mesh(MeshPlace) | bare(Opening) | with_unit(Opening)

test "a unit is asked for just when two or more openings lack one, and all of those are meshes" (
  stack: List<Written>,
) {
  var rows = List<(Int, Str)>()
  for written in stack[..min(stack.size, 8)] {
    row = match written {
      :bare_mesh(place) => (us_meshes[place], "")
      :bare(opening) => (Int(opening), "")
      :with_unit(opening) => (Int(opening), " µm")
    }

    if not rows.any(other => other.0 == row.0) { rows.push(row) }
  }

  bare = rows.filter(row => row.1 == "").map(row => row.0)
  is_doubtful = bare.size >= 2 and bare.all(number => us_meshes.has(number))
  for (columns, weights) in [("Weight (kg)", "2"), ("Empty Full", "1 3")] {
    text = rows.map(((number, unit)) => "{number}{unit} {weights}\n").join("") + "pan {weights}"
    expect asks_for_a_unit("US Sieve {columns}\n{text}") == is_doubtful
    if not is_doubtful {
      expect outcome_of("US Sieve {columns}\n{text}") == outcome_of("µm {columns}\n{text}")
    }

    for unit in ["µm", "mm", "Mesh", "Sieve No.", "Tyler"] {
      expect not asks_for_a_unit("{unit} {columns}\n{text}")
    }
  }
}

test "any two bare meshes are refused, even those that couldn't be read as micrometers" {
  for coarse in us_meshes {
    for fine in us_meshes.filter(other => other != coarse) {
      expect asks_for_a_unit("{coarse} 1\n{fine}.0 2\npan 3")
      expect asks_for_a_unit("{max(coarse, 20)} µm 1\n{coarse} 1\n{fine} 2\npan 3")
    }
  }
}

test "a mistake that no heading would mend is still pointed out by its line" {
  (text, mistake, line) = each(
    ("10 1\npan 3", Mistake.odd_opening, 1),
    ("10 1\n18 1\n250 2\npan 3", Mistake.odd_opening, 1),
    ("10 1\n18.5 1\npan 3", Mistake.odd_opening, 1),
    ("10 1\noops", Mistake.odd_opening, 1),
    ("30 1\n30 2\npan 3", Mistake.repeated, 2),
    ("30 1\n40 2\n60 lots\npan 3", Mistake.unreadable(:caught), 3),
  )
  expect problem_in(text) == Problem { mistake, line }
}

// Writing a test out

test "what's written reads back" (pan: Milligrams, sieves: List<Sieve>) {
  stack = stacked(pan, sieves[..min(sieves.size, max_sieves)]) else return
  expect read(write(stack)) == stack
}

test "the last test of any mesh numbers in micrometers reads back" {
  stack = read("µm\n{caught_rows}")
  expect read(write(stack)) == stack
}
