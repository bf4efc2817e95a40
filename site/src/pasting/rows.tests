import ./mistakes { Mistake, Problem }
import ../pasting { read }
import ../sheets { levels, problem_in, written }
import ../sieve_test { Milligrams, Opening }

// Any row

test "a row may have 80 bytes, and no more" {
  (heading, spaces, weights, pan, mistake) = each(
    ("Mesh", 75, "4.1", "21.5", Mistake.unreadable(:caught)),
    ("Mesh Tare Gross", 67, "412.3 416.4", "286.7 308.2", Mistake.unreadable(:empty_then_full)),
  )
  row = "30{" ".repeat(spaces)}{weights}"
  expect levels("{heading}\n{row}\npan {pan}") == [(0, 21_500), (600, 4100)]
  expect problem_in("{heading}\n{row.replace("30", "30 ")}\npan {pan}")
    == Problem { mistake, line: 2 }
}

test "three decimals are refused after a comma, and read after a point" {
  text = "Mesh;Tare;Gross\n30;412,300;416,401\npan;286,700;308,200"
  expect problem_in(text) == Problem { mistake: :unreadable(:empty_then_full), line: 2 }
  expect levels(text.replace(",", ".")) == [(0, 21_500), (600, 4101)]
}

test "a point is never between thousands, and a line's only comma may part its two cells" {
  expect levels("Mesh;Weight\n60;1.250\npan;980") == [(0, 980_000), (250, 1250)]
  expect levels("Opening (mm)\n1,18\npan 21,5") == [(0, 21_500), (1000, 18_000)]
}

test "an empty cell is skipped, and “net” means nothing in a heading" {
  top = each("Mesh Gross Tare\n30\t416.4\t\t4.1", "Mesh Gross Net (less tare)\n30 416.4 4.1")
  expect levels("{top}\npan 2 1") == [(0, 1000), (600, 412_300)]
}

// A row of one weight

test "a line that could be misread is refused, by its number" {
  line =
    each("250", "250 -4", "250 lots", "250\t310\t352", "250,12,5", "250\t1,250", "250 4%", "oops")
  expect read("500 1\n{line}\npan 1") fails Problem { mistake: :unreadable(:caught), line: 2 }
}

test "a comma in a number isn't taken for the one between the columns" {
  line = each("250,1,250", "250,12,500", "250,1,250.5", "250,12,5.5")
  expect read("500 1\n{line}\npan 1") fails Problem { mistake: :unreadable(:caught), line: 2 }
}

test "however a row's numbers are written, it's read as it was meant or else refused" (
  opening: Opening,
  caught: Milligrams,
  is_padded: Bool,
) {
  for (mark, groups) in [(".", false), (".", true), (",", false)] {
    weight = written(caught, mark, groups, is_padded)
    in_microns = written(opening * 1000, mark, groups, false)
    for (unit, size) in [("µm", in_microns), ("mm", written(opening, mark, groups, is_padded))] {
      for gap in ["\t", ";", " ", ",", ", ", ": "] {
        read_back = levels("{unit}\n{size}{gap}{weight}\npan 1") catch _ {
          expect size.has(',') or weight.has(',')
          continue
        }

        expect read_back == [(0, 1000), (Int(opening), Int(caught))]
      }
    }
  }
}

test "any text is either read or refused" (before: Text, after: Text) {
  // Generated text seldom makes a whole row, so each cell is also tried beside a sound one.
  row = "{each(before, "250")} {each(after, "3")}"
  stack = read("500 1\n{row}\npan 1") catch _ { return }
  expect stack.total() >= 2000
}

// A row of two weights

test "under empty and full, a row with more or fewer weights, or two readings, is refused" {
  // With either order, one of a wrong reading's weights would be large enough to be the full one.
  (heading, columns) =
    each(("Empty Full", Columns.empty_then_full), ("Full Empty", :full_then_empty))
  for line in [
    "40", "40 398.6", "40 398.6 g", "40\t\t410.4", "40;398,6;", "40,,410.4", "pan 21.5", "pan,21",
    "40 398.6 410.4 11.8", "40\t398.6\t410.4\t2%", "40,398.6,410.4,11.8", "40,398,410,12",
    "40,5,398.6,410.4", "40 398,6", "40, 398,6", "pan 21,5", "0,5 412.3", "0,5 mm 412,3",
    "0,5 412,3", "40 1,412.3", "40 1.412,3", "40 1,412 1,416", "40;1,412;1,416", "40\t1 412.3",
    "40,398,6,410,4", "40,398,410,4", "40 398,6,410.4", "40 -4 8", "40 4.1 8.2%", "40 4 lb 5 lb",
  ] {
    expect problem_in("{heading}\n500 1 1\n{line}")
      == Problem { mistake: :unreadable(columns), line: 3 }
  }
}

test "however two weights are written, they're read as they were meant or else refused" (
  opening: Opening,
  a: Milligrams,
  b: Milligrams,
  is_padded: Bool,
) {
  gaps = ["\t", ";", " ", ",", ", ", ": "]
  for (mark, groups) in [(".", false), (".", true), (",", false)] {
    empty = written(min(a, b), mark, groups, is_padded)
    full = written(max(a, b), mark, groups, is_padded)
    in_microns = written(opening * 1000, mark, groups, false)
    for (unit, size) in [("µm", in_microns), ("mm", written(opening, mark, groups, is_padded))] {
      for (left, right) in gaps.flat_map(left => gaps.map(right => (left, right))) {
        row = "{size}{left}{empty}{right}{full}"
        read_back = levels("{unit} Empty Full\n{row}\npan\t1\t2") catch _ {
          expect left != right or "{size}{empty}{full}".has(',')
          continue
        }

        expect read_back == [(0, 1000), (Int(opening), (a - b).abs())]
      }
    }
  }
}

test "any text under empty and full is either read or refused" (cells: (Text, Text, Text)) {
  row = "{each(cells.0, "250")} {each(cells.1, "3.5")},{each(cells.2, "4.5")}"
  stack = read("Empty Full\n500 1 2\n{row}\npan 1 2") catch _ { return }
  expect stack.total() >= 2000
}
