// Cuts a line into its cells, and reads the numbers in them.
import ./headings { Columns }
import ./unit_words { Unit, grams_in, unit_named }

// No row has this many bytes, and the limit keeps a stray paste from holding up the page.
const longest_row = 80

// A row as it's written, with only the units that its own cells give. Its label is its first cell.
pub data Row<Label> { label: Label, weights: Weights }

pub type Level = pan | sieve(amount: F64, unit: Unit?)
pub type Weights = one(Weight) | two(Weight, Weight)
pub data Weight { amount: F64, unit_grams: F64? }

pub fn read_row(line: Str, columns: Columns) -> Row<Level>? {
  if line.size > longest_row { return none }
  only_reading(line, columns, read_level)
}

// The weights of a line whose first cell is this word. They have as much room as the pan's do.
pub fn weights_labeled(word: Str, line: Str, columns: Columns) -> Weights? {
  if line.size - word.size > longest_row - "pan".size { return none }
  only_reading(line, columns, cell => if cell == word { some(()) } else { none })?.weights
}

// This tries every way in which the line could be cut, and only accepts it if they all agree.
fn only_reading<Label: Equal + Copy + Owned>(
  line: Str,
  columns: Columns,
  read_label: fn(Str) -> Label?,
) -> Row<Label>? {
  places = places_to_cut(line)
  var found: Row<Label>? = none
  for at, left in places {
    label = read_label(line[..left].trim()) else continue

    // `left` is the cut after the label, and `right` is the one before the last weight. In a row of
    // one weight, they're the same cut.
    for right in if columns == :caught { places[at..at + 1] } else { places[at + 1..] } {
      row = Row { label, weights: weights_at(line, left, right) else continue }
      if may_cut_a_number(line, left, right) { continue }
      if found is some(other) and other != row { return none }
      found = row
    }
  }

  found
}

fn places_to_cut(line: Str) -> List<Size> {
  separators = if line.has('\t') or line.has(';') { "\t;" } else { " ,:" }
  var places = List<Size>()
  for at, byte in line.bytes {
    if not separators.bytes.has(byte) { continue }

    // Cells are trimmed, so one cut will do for a run of spaces or of tabs.
    is_padding = byte.is_space() and at > 0 and line[at - 1] == byte
    if not is_padding { places.push(at) }
  }

  places
}

fn weights_at(line: Str, left: Size, right: Size) -> Weights? {
  last = try read_weight(line[right + 1..].trim())
  if left == right { :one(last) } else { :two(try read_weight(line[left + 1..right].trim()), last) }
}

// A comma just before a digit may be within a number, so such commas are only sure to part the
// cells if all of them do.
fn may_cut_a_number(line: Str, left: Size, right: Size) -> Bool {
  at_commas = [left, right].count(at => is_digit_comma(line, at))
  if at_commas == 0 { return false }
  if left == right { return count_digit_commas(line) > 1 }
  if count_digit_commas(line) > at_commas { return true }

  // Where there should be two weights, a lone comma could still be the decimal mark of a row that
  // lacks one, as in "40 398,6". It isn't if both weights have a decimal point.
  at_commas == 1 and not (line[left..right].has('.') and line[right..].has('.'))
}

fn is_digit_comma(line: Str, at: Size) -> Bool {
  line[at] == ',' and line.bytes.get(at + 1)?.is_digit() == true
}

fn count_digit_commas(line: Str) -> Int {
  line.split(',').list()[1..].count(part => part.bytes.first()?.is_digit() == true)
}

fn read_level(cell: Str) -> Level? {
  if cell is "pan" | "base" | "bottom" | "receiver" | "0" { return :pan }
  for prefix in ["#", "no.", "no", "mesh"] {
    if cell.strip_prefix(prefix) is some(rest) {
      return :sieve(try read_number(rest.trim()), :mesh)
    }
  }

  (amount, word) = try read_amount(cell)
  match word {
    "" => :sieve(amount, none)
    "#" | "no" => :sieve(amount, :mesh)
    else => :sieve(amount, try unit_named(word))
  }
}

fn read_weight(cell: Str) -> Weight? {
  (amount, word) = try read_amount(cell)
  Weight { amount, unit_grams: if word.is_empty() { none } else { try grams_in(word) } }
}

// Reads a number, and returns it with the word that follows it.
fn read_amount(cell: Str) -> (F64, Str)? {
  end = cell.bytes.find_where(byte => byte is not '0'..='9' | '.' | ',') else cell.size
  (try read_number(cell[..end]), cell[end..].trim())
}

fn read_number(text: Str) -> F64? {
  if not text.bytes.all(byte => byte is '0'..='9' | '.' | ',') { return none }

  (before, after) = text.cut(',')
  decimals = after else return text.to_float()

  // "1,250" is a thousand times more in some countries than in others.
  if decimals.size == 3 and before != "0" { return none }
  text.replace(",", ".").to_float()
}
