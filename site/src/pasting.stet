// Reads a sieve test from text, as it's copied from a spreadsheet or typed from a notebook.
import unicode
import ./figures
import ./mesh
import ./pasting/headings { Headings }
import ./pasting/mistakes { Mistake, Problem }
import ./pasting/unit_words { Unit, grams_in, unit_named }
import ./sieve_test { Milligrams, Opening, Sieve, SieveTest, stacked }
import ./weighing {
  Nanograms, Total, bears_out, caught_by, in_milligrams, in_nanograms, in_total, nearest,
}

const max_sieves = 32

// No row is this long, and the limit keeps a stray paste from holding up the page.
const longest_row = 80

type Level = pan | sieve(amount: F64, unit: Unit?)
data Row { level: Level, grams: F64 }

pub data Weight { amount: F64, unit_grams: F64? }
data TwoWeightRow { level: Level, first: Weight, second: Weight }

// What has been read so far.
data Reading {
  headings: Headings = Headings(),
  // The different openings that got no unit from their row or a heading.
  bare: List<F64> = [],
  pan: Milligrams? = none,
  sieves: List<Sieve> = [],
}

pub fn read(text: Str) -> SieveTest {
  lines = text.replace("\u{a0}", " ").lower_ascii().lines()
  var reading = Reading {}
  var first_problem: Problem? = none
  for index, line in lines {
    reading.add_line(line) catch mistake {
      problem = first_problem else Problem { mistake, line: index + 1 }

      // These two may only come of reading a mesh as micrometers, which the rows below will show.
      if mistake is not :odd_opening | :repeated or not reading.may_be_meshes() { fail problem }
      first_problem = problem
    }
  }

  if reading.bare.size >= 2 and reading.may_be_meshes() { fail Problem { mistake: :no_unit } }
  if first_problem is some(problem) { fail problem }

  if reading.sieves.is_empty() {
    fail Problem { mistake: :no_sieves(reading.headings.columns) }
  }

  pan = reading.pan else fail Problem { mistake: :no_pan(reading.headings.columns) }
  stack = stacked(pan, reading.sieves)
    else fail Problem { mistake: :no_weight(reading.headings.columns) }
  reading.check_total(lines, stack.total())
  stack
}

fn Reading.check_total(self, lines: [Str], caught: Int) {
  last = lines.find_last_where(line => not line.is_blank()) else return
  totals = @totals_in(lines[last]) catch mistake { fail Problem { mistake, line: last + 1 } }
  total = totals.min_by(it => (it - caught).abs()) else return
  if not bears_out(total, caught) {
    fail Problem { mistake: :wrong_total(caught, total), line: last + 1 }
  }
}

// Each total that a line could give. Its weights are read as the pan's would be.
fn Reading.totals_in(self, line: Str) -> List<Total> {
  weights = line.trim().strip_prefix("total") else return []
  cells = unicode.split_where("pan{weights}", c => c.is_space() or c is ';' | ':' | '=')
  row = join_filled(join_filled(cells, " ").split(',').list(), ",")
  if @total_in(row) is some(total) { return [total] }

  // A row of "1,250" is refused, but a total is only a check, so either reading will do.
  [row.replace(",", ""), row.replace(",", ".")].filter_map(reading => @total_in(reading))
}

fn join_filled(cells: [Str], separator: Str) -> Text {
  cells.filter(cell => not cell.is_empty()).join(separator)
}

fn Reading.total_in(self, row: Str) -> Total? {
  grams = if @headings.columns != :caught and read_two_weight_row(row) is some(both) {
    (empty, full) = @headings.columns.empty_and_full(
      @headings.grams_of_one_of_two(both.first),
      @headings.grams_of_one_of_two(both.second),
    )
    full - empty
  } else {
    try read_row(row, @headings)?.grams
  }

  some(in_total(grams) else fail Mistake.odd_weight)
}

fn Reading.add_line(edit self, line: Str) {
  // A line can say how to read the rows below it even if it has a digit, or starts with "total".
  is_above_rows = @sieves.is_empty() and @pan is none
  if is_above_rows { @headings.note_keywords(line) }
  if is_above_rows and is_heading(line) { return @headings.note_units(line) }
  if line.is_blank() or is_total(line) { return }

  (level, caught) = if @headings.columns == :caught {
    @one_weight(line)
  } else {
    @two_weights(line)
  }

  match level {
    :pan if @pan is none => @pan = caught
    :pan => fail Mistake.repeated
    :sieve(amount, unit) => {
      if unit is none and @headings.opening_unit is none and not @bare.has(amount) {
        @bare.push(amount)
      }

      @add_sieve(Sieve { opening: opening_of(amount, @headings.unit_for(unit)), caught })
    }
  }
}

fn Reading.may_be_meshes(self) -> Bool {
  not @bare.is_empty() and @bare.all(amount => mesh_opening(amount) is not none)
}

fn Reading.one_weight(self, line: Str) -> (Level, Milligrams) {
  row = read_row(line, @headings) else fail Mistake.unreadable(@headings.columns)
  (row.level, in_milligrams(row.grams) else fail Mistake.odd_weight)
}

fn Reading.two_weights(self, line: Str) -> (Level, Milligrams) {
  row = read_two_weight_row(line) else fail Mistake.unreadable(@headings.columns)
  (empty, full) =
    @headings.columns.empty_and_full(@nanograms_of(row.first), @nanograms_of(row.second))
  (row.level, caught_by(empty, full) else fail Mistake.lighter_full)
}

fn Reading.nanograms_of(self, weight: Weight) -> Nanograms {
  in_nanograms(@headings.grams_of_one_of_two(weight)) else fail Mistake.odd_weight
}

fn Reading.add_sieve(edit self, sieve: Sieve) {
  if @sieves.any(other => other.opening == sieve.opening) { fail Mistake.repeated }
  if @sieves.size == max_sieves { fail Mistake.too_many }
  @sieves.push(sieve)
}

fn is_total(line: Str) -> Bool { line.trim().starts_with("total") }

fn is_heading(line: Str) -> Bool {
  is_total(line) or not line.bytes.any(byte => byte.is_digit())
}

fn opening_of(amount: F64, unit: Unit) -> Opening {
  microns = match unit {
    :microns => nearest(amount)
    :millimeters => nearest(amount * 1000.0)
    :mesh => mesh_opening(amount) else fail Mistake.unknown_mesh
  }

  Opening.of(microns) else fail Mistake.odd_opening
}

fn mesh_opening(number: F64) -> Int? {
  if number == number.round() { mesh.opening(nearest(number)) } else { none }
}

fn separators_of(line: Str) -> Str {
  if line.has('\t') or line.has(';') { "\t;" } else { " ,:" }
}

// This tries every place where the line could be cut, and only accepts it if they all agree.
fn read_row(line: Str, headings: Headings) -> Row? {
  if line.size > longest_row { return none }
  separators = separators_of(line)
  var found: Row? = none
  for at, byte in line.bytes {
    if not separators.bytes.has(byte) or may_be_in_a_number(line, at) { continue }
    level = read_level(line[..at].trim()) else continue
    grams = headings.grams_of(read_weight(line[at + 1..].trim()) else continue)
    if found is some(other) and other != (Row { level, grams }) { return none }
    found = Row { level, grams }
  }

  found
}

// A comma just before a digit is only sure to part the columns if the line has no other like it.
fn may_be_in_a_number(line: Str, at: Size) -> Bool {
  is_digit_comma(line, at) and count_digit_commas(line) > 1
}

fn is_digit_comma(line: Str, at: Size) -> Bool {
  line[at] == ',' and line.bytes.get(at + 1)?.is_digit() == true
}

fn count_digit_commas(line: Str) -> Int {
  line.split(',').list()[1..].count(part => part.bytes.first()?.is_digit() == true)
}

// This tries every two places where the line could be cut, and only accepts it if they all agree.
fn read_two_weight_row(line: Str) -> TwoWeightRow? {
  if line.size > longest_row { return none }
  separators = separators_of(line)
  var found: TwoWeightRow? = none
  for left in 0..line.size {
    if not separators.has(line[left]) { continue }
    level = read_level(line[..left].trim()) else continue
    for right in left + 1..line.size {
      if not separators.has(line[right]) { continue }
      first = read_weight(line[left + 1..right].trim()) else continue
      second = read_weight(line[right + 1..].trim()) else continue
      if may_cut_a_number(line, left, right) { continue }
      row = TwoWeightRow { level, first, second }
      if found is some(other) and other != row { return none }
      found = row
    }
  }

  found
}

// Commas just before digits are only sure to part the columns if all of them do. A lone one could
// still be the decimal mark of a row that lacks a weight, as in "40 398,6", unless points are.
fn may_cut_a_number(line: Str, left: Size, right: Size) -> Bool {
  match [left, right].count(at => is_digit_comma(line, at)) {
    0 => false
    1 => count_digit_commas(line) > 1
      or not [line[left..right], line[right..]].all(it => it.has('.'))
    else => count_digit_commas(line) > 2
  }
}

fn read_level(cell: Str) -> Level? {
  if cell is "pan" | "base" | "bottom" | "receiver" | "0" { return :pan }
  for prefix in ["#", "no.", "no", "mesh"] {
    if cell.strip_prefix(prefix) is some(rest) {
      return :sieve(try read_number(rest.trim()), :mesh)
    }
  }

  (amount, word) = try read_amount(cell)
  match word {
    "" => :sieve(amount, none)
    "#" | "no" => :sieve(amount, :mesh)
    else => :sieve(amount, try unit_named(word))
  }
}

fn read_weight(cell: Str) -> Weight? {
  (amount, word) = try read_amount(cell)
  Weight { amount, unit_grams: if word.is_empty() { none } else { try grams_in(word) } }
}

// Reads a number, and returns it with the word that follows it.
fn read_amount(cell: Str) -> (F64, Str)? {
  end = cell.bytes.find_where(byte => byte is not '0'..='9' | '.' | ',') else cell.size
  (try read_number(cell[..end]), cell[end..].trim())
}

fn read_number(text: Str) -> F64? {
  if not text.bytes.all(byte => byte is '0'..='9' | '.' | ',') { return none }

  // "1,250" is a thousand times more in some countries than in others.
  (before, after) = text.cut(',')
  if after?.size == 3 and before != "0" { return none }
  text.replace(",", ".").to_float()
}

// Writes a test as text that reads back the same, with the top of the stack first.
pub fn write(stack: SieveTest) -> Text {
  rows =
    stack.sieves.reversed().map(sieve => "{sieve.opening} µm\t{figures.weight(sieve.caught)}\n")
  rows.join("") + "pan\t{figures.weight(stack.pan)}"
}
