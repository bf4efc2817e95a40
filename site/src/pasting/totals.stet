// Checks the total at the foot of a paste against what its rows caught.
import unicode
import ./headings { Columns, Headings }
import ./mistakes { Mistake }
import ./rows { Weights, weights_labeled }
import ../weighing { Total, bears_out, in_total }

const label = "total"

pub fn is_total(line: Str) -> Bool { line.trim().starts_with(label) }

// Any line but "Total" and its weights goes unchecked.
pub fn check_total(line: Str, headings: Headings, caught: Int) {
  if not is_total(line) { return }
  total = totals_in(line, headings).min_by(it => (it - caught).abs()) else return
  if not bears_out(total, caught) { fail Mistake.wrong_total(caught, total) }
}

// Each total that a line could give.
fn totals_in(line: Str, headings: Headings) -> List<Total> {
  plain = plainly_parted(line)
  if total_in(plain, headings) is some(total) { return [total] }

  // A row of "1,250" is refused, but a total is only a check, so either reading will do.
  [plain.replace(",", ""), plain.replace(",", ".")].filter_map(it => total_in(it, headings))
}

// A total is written more freely than a row, as in "Total = 1250" or "Total,,1250,". This leaves
// only spaces and commas between its cells, with none doubled.
fn plainly_parted(line: Str) -> Text {
  cells = unicode.split_where(line, c => c.is_space() or c is ';' | ':' | '=')
  join_filled(join_filled(cells, " ").split(',').list(), ",")
}

fn join_filled(cells: [Str], separator: Str) -> Text {
  cells.filter(cell => not cell.is_empty()).join(separator)
}

fn total_in(line: Str, headings: Headings) -> Total? {
  grams = match try weights_in(line, headings.columns) {
    :one(weight) => headings.grams_of(weight)
    :two(first, second) => {
      (empty, full) = headings.columns.empty_and_full(
        headings.grams_of_one_of_two(first),
        headings.grams_of_one_of_two(second),
      )
      full - empty
    }
  }

  some(in_total(grams) else fail Mistake.odd_weight)
}

// Even on a sheet of empty and full weights, a total may give just what was caught.
fn weights_in(line: Str, columns: Columns) -> Weights? {
  if columns != :caught and weights_labeled(label, line, columns) is some(both) { return both }
  weights_labeled(label, line, :caught)
}
