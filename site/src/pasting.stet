// Reads a sieve test from text, as it's copied from a spreadsheet or typed from a notebook.
import ./figures
import ./mesh
import ./pasting/headings { Headings }
import ./pasting/mistakes { Mistake, Problem }
import ./pasting/rows { Weight, Weights, read_row }
import ./pasting/totals { check_total, is_total }
import ./pasting/unit_words { Unit }
import ./sieve_test { Milligrams, Opening, Sieve, SieveTest, stacked }
import ./weighing { Nanograms, caught_by, in_milligrams, in_nanograms, nearest }

const max_sieves = 32

// What has been read so far.
data Reading {
  headings: Headings = Headings(),
  // The different openings that got no unit from their row or a heading.
  bare: List<F64> = [],
  pan: Milligrams? = none,
  sieves: List<Sieve> = [],
}

pub fn read(text: Str) -> SieveTest {
  lines = text.replace("\u{a0}", " ").lower_ascii().lines()
  var reading = Reading {}
  var first_problem: Problem? = none
  for index, line in lines {
    reading.add_line(line) catch mistake {
      problem = first_problem else Problem { mistake, line: index + 1 }

      // These two may only come of reading a mesh as micrometers, which the rows below will show.
      if mistake is not :odd_opening | :repeated or not reading.may_be_meshes() { fail problem }
      first_problem = problem
    }
  }

  if reading.bare.size >= 2 and reading.may_be_meshes() { fail Problem { mistake: :no_unit } }
  if first_problem is some(problem) { fail problem }

  if reading.sieves.is_empty() {
    fail Problem { mistake: :no_sieves(reading.headings.columns) }
  }

  pan = reading.pan else fail Problem { mistake: :no_pan(reading.headings.columns) }
  stack = stacked(pan, reading.sieves)
    else fail Problem { mistake: :no_weight(reading.headings.columns) }
  if lines.find_last_where(line => not line.is_blank()) is some(last) {
    check_total(lines[last], reading.headings, stack.total()) catch mistake {
      fail Problem { mistake, line: last + 1 }
    }
  }

  stack
}

fn Reading.add_line(edit self, line: Str) {
  // A line can say how to read the rows below it even if it has a digit, or starts with "total".
  is_above_rows = @sieves.is_empty() and @pan is none
  if is_above_rows { @headings.note_keywords(line) }
  if is_above_rows and is_heading(line) { return @headings.note_units(line) }
  if line.is_blank() or is_total(line) { return }

  row = read_row(line, @headings.columns) else fail Mistake.unreadable(@headings.columns)
  caught = caught_in(row.weights, @headings)
  match row.label {
    :pan if @pan is none => @pan = caught
    :pan => fail Mistake.repeated
    :sieve(amount, unit) => {
      if unit is none and @headings.opening_unit is none and not @bare.has(amount) {
        @bare.push(amount)
      }

      @add_sieve(Sieve { opening: opening_of(amount, @headings.unit_for(unit)), caught })
    }
  }
}

fn Reading.may_be_meshes(self) -> Bool {
  not @bare.is_empty() and @bare.all(amount => mesh_opening(amount) is not none)
}

fn Reading.add_sieve(edit self, sieve: Sieve) {
  if @sieves.any(other => other.opening == sieve.opening) { fail Mistake.repeated }
  if @sieves.size == max_sieves { fail Mistake.too_many }
  @sieves.push(sieve)
}

fn is_heading(line: Str) -> Bool {
  is_total(line) or not line.bytes.any(byte => byte.is_digit())
}

fn caught_in(weights: Weights, headings: Headings) -> Milligrams {
  match weights {
    :one(weight) => in_milligrams(headings.grams_of(weight)) else fail Mistake.odd_weight
    :two(first, second) => {
      (empty, full) = headings.columns.empty_and_full(
        nanograms_of(first, headings),
        nanograms_of(second, headings),
      )
      caught_by(empty, full) else fail Mistake.lighter_full
    }
  }
}

fn nanograms_of(weight: Weight, headings: Headings) -> Nanograms {
  in_nanograms(headings.grams_of_one_of_two(weight)) else fail Mistake.odd_weight
}

fn opening_of(amount: F64, unit: Unit) -> Opening {
  microns = match unit {
    :microns => nearest(amount)
    :millimeters => nearest(amount * 1000.0)
    :mesh => mesh_opening(amount) else fail Mistake.unknown_mesh
  }

  Opening.of(microns) else fail Mistake.odd_opening
}

fn mesh_opening(number: F64) -> Int? {
  if number == number.round() { mesh.opening(nearest(number)) } else { none }
}

// Writes a test as text that reads back the same, with the top of the stack first.
pub fn write(stack: SieveTest) -> Text {
  rows =
    stack.sieves.reversed().map(sieve => "{sieve.opening} µm\t{figures.weight(sieve.caught)}\n")
  rows.join("") + "pan\t{figures.weight(stack.pan)}"
}
