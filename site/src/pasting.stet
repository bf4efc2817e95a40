// Reads a sieve test from text, as it's copied from a spreadsheet or typed from a notebook.
import ./figures
import ./mesh
import ./pasting/headings { Headings }
import ./pasting/mistakes { Mistake, Problem }
import ./pasting/rows { Weight, Weights, read_row }
import ./pasting/totals { check_total, is_total }
import ./pasting/unit_words { Unit }
import ./sieve_test { Milligrams, Opening, Sieve, SieveTest, stacked }
import ./weighing { Nanograms, caught_by, in_milligrams, in_nanograms, nearest }

const max_sieves = 32

// What has been read so far.
data Sheet {
  headings: Headings = Headings(),
  pan: Milligrams? = none,
  sieves: List<Sieve> = [],
  // The different openings that got no unit from their row or a heading, even in a refused row.
  bare: List<F64> = [],
}

// A mistake in a line is named first, then one in the whole stack, and last a wrong total.
pub fn read(text: Str) -> SieveTest {
  lines = text.replace("\u{a0}", " ").lower_ascii().lines()
  sheet = sheet_of(lines)
  stack = sheet.stack() catch mistake { fail Problem { mistake } }
  last = lines.find_last_where(line => not line.is_blank()) else panic("a stack has rows")
  check_total(lines[last], sheet.headings, stack.total()) catch mistake {
    fail Problem { mistake, line: last + 1 }
  }

  stack
}

// Writes a test as text that reads back the same, with the top of the stack first.
pub fn write(stack: SieveTest) -> Text {
  rows =
    stack.sieves.reversed().map(sieve => "{sieve.opening} µm\t{figures.weight(sieve.caught)}\n")
  rows.join("") + "pan\t{figures.weight(stack.pan)}"
}

fn sheet_of(lines: [Str]) -> Sheet {
  var sheet = Sheet {}
  for index, line in lines {
    sheet.add_line(line) catch mistake {
      if comes_of_no_unit(mistake, sheet, lines[index + 1..]) { fail Problem { mistake: :no_unit } }
      fail Problem { mistake, line: index + 1 }
    }
  }

  sheet
}

fn Sheet.add_line(edit self, line: Str) {
  if @sieves.is_empty() and @pan is none {
    // Keywords count even in what has to be the first row, since they may be why it's refused.
    @headings.note_keywords(line)
    if is_heading(line) { return @headings.note_units(line) }
  }

  if line.is_blank() or is_total(line) { return }
  row = read_row(line, @headings.columns) else fail Mistake.unreadable(@headings.columns)
  caught = caught_in(row.weights, @headings)
  match row.label {
    :pan if @pan is none => @pan = caught
    :pan => fail Mistake.repeated
    :sieve(amount, unit) => @add_sieve(amount, unit, caught)
  }
}

fn is_heading(line: Str) -> Bool {
  is_total(line) or not line.bytes.any(byte => byte.is_digit())
}

fn Sheet.add_sieve(edit self, amount: F64, unit: Unit?, caught: Milligrams) {
  is_bare = unit is none and @headings.opening_unit is none
  if is_bare and not @bare.has(amount) { @bare.push(amount) }

  opening = opening_of(amount, @headings.unit_for(unit))
  if @sieves.any(other => other.opening == opening) { fail Mistake.repeated }
  if @sieves.size == max_sieves { fail Mistake.too_many }
  @sieves.push(Sieve { opening, caught })
}

fn Sheet.stack(self) -> SieveTest {
  if @needs_a_unit() { fail Mistake.no_unit }
  if @sieves.is_empty() { fail Mistake.no_sieves(@headings.columns) }
  pan = @pan else fail Mistake.no_pan(@headings.columns)
  stacked(pan, @sieves) else fail Mistake.no_weight(@headings.columns)
}

fn Sheet.needs_a_unit(self) -> Bool { @bare.size >= 2 and @may_be_meshes() }

fn Sheet.may_be_meshes(self) -> Bool {
  not @bare.is_empty() and @bare.all(amount => mesh_opening(amount) is not none)
}

// Taken as micrometers, 10 mesh is too fine, and 45 mesh repeats a row of "45 µm".
fn Sheet.may_have_misread_a_mesh(self, mistake: Mistake) -> Bool {
  mistake is :odd_opening | :repeated and @may_be_meshes()
}

// Whether the whole sheet needs a unit, and has no mistake that a misread mesh wouldn't explain.
// The miller is then asked for the unit, and isn't sent to a line that may be right.
fn comes_of_no_unit(mistake: Mistake, take sheet: Sheet, lines_below: [Str]) -> Bool {
  if not sheet.may_have_misread_a_mesh(mistake) { return false }
  for line in lines_below {
    sheet.add_line(line) catch later {
      if not sheet.may_have_misread_a_mesh(later) { return false }
    }
  }

  sheet.needs_a_unit()
}

fn caught_in(weights: Weights, headings: Headings) -> Milligrams {
  match weights {
    :one(weight) => in_milligrams(headings.grams_of(weight)) else fail Mistake.odd_weight
    :two(first, second) => {
      (empty, full) = headings.columns.empty_and_full(
        nanograms_of(first, headings),
        nanograms_of(second, headings),
      )
      caught_by(empty, full) else fail Mistake.lighter_full
    }
  }
}

fn nanograms_of(weight: Weight, headings: Headings) -> Nanograms {
  in_nanograms(headings.grams_of_one_of_two(weight)) else fail Mistake.odd_weight
}

fn opening_of(amount: F64, unit: Unit) -> Opening {
  microns = match unit {
    :microns => nearest(amount)
    :millimeters => nearest(amount * 1000.0)
    :mesh => mesh_opening(amount) else fail Mistake.unknown_mesh
  }

  Opening.of(microns) else fail Mistake.odd_opening
}

fn mesh_opening(number: F64) -> Int? {
  if number == number.round() { mesh.opening(nearest(number)) } else { none }
}
