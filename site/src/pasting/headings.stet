// What the lines above a paste's rows say about how to read them.
import ./mistakes { Mistake }
import ./rows { Weight }
import ./unit_words {
  Unit, grams_in, numbers_its_sieves, opening_unit_among, words_without_own_units,
}
import ./words { words_as_read, words_with_initials_joined }

// The weights that follow the opening in each row.
pub type Columns = caught | empty_then_full | full_then_empty

// Takes a row's two weights as they're written, and gives the empty one and then the full one.
pub fn Columns.empty_and_full<T>(self, take first: T, take second: T) -> (T, T) {
  if self == :full_then_empty { (second, first) } else { (first, second) }
}

// The units are for the openings and weights that don't give their own.
pub type Headings {
  pub readonly columns: Columns = :caught,
  pub readonly opening_unit: Unit? = none,
  unit_grams: F64 = 1.0,
  has_two_weight_units: Bool = false,
  has_other_mesh: Bool = false,
}

pub fn Headings.new() -> Headings { Headings {} }

pub fn Headings.note_keywords(edit self, line: Str) {
  words = words_as_read(line)
  if words.any(word => word is "cumulative" | "cum" | "passing" | "finer" | "undersize") {
    fail Mistake.running_totals
  }

  @note_other_mesh(line)
  @columns = columns_among(words) else @columns
}

// This is none unless both weights are named, so "Full sample" is only a title.
fn columns_among(words: [Text]) -> Columns? {
  empty = try words.find_where(word => word is "empty" | "tare")
  full = try words.find_where(word => word is "full" | "gross")
  if empty < full { :empty_then_full } else { :full_then_empty }
}

// Tyler and British sieves are numbered as US ones are, but have other openings.
fn Headings.note_other_mesh(edit self, line: Str) {
  // The space after a dot is within the name in "B. S. S.", and before it in "Lot A. B.S.".
  for spelling in [line, line.replace(". ", ".")] {
    words = words_with_initials_joined(spelling.replace("#", " no "))
    at = words.find_where(word => word is "tyler" | "bss" | "bs") else continue
    @has_other_mesh = true

    // "BSS No." is over mesh numbers, even if the title spoke of micrometers.
    if words.get(at + 1) is some("no" | "number") { @opening_unit = :mesh }
  }
}

// A heading's units take the place of any that were given above it.
pub fn Headings.note_units(edit self, heading: Str) {
  words = words_without_own_units(heading)
  @opening_unit = opening_unit_among(words)
    else if numbers_its_sieves(heading.trim()) { :mesh } else { @opening_unit }
  weight_units = words.filter_map(word => grams_in(word))
  @unit_grams = weight_units.first() else return
  @has_two_weight_units = weight_units.any(unit => unit != @unit_grams)
}

pub fn Headings.unit_for(self, own: Unit?) -> Unit {
  given = if own is none { @opening_unit } else { own }
  if @has_other_mesh and given is none | some(:mesh) { fail Mistake.other_mesh }
  given else :microns
}

pub fn Headings.grams_of(self, weight: Weight) -> F64 {
  weight.amount * (weight.unit_grams else @unit_grams)
}

// Under "Empty (kg) Full (g)", one unit for both columns would misread one of them.
pub fn Headings.grams_of_one_of_two(self, weight: Weight) -> F64 {
  if @has_two_weight_units and weight.unit_grams is none { fail Mistake.two_units }
  @grams_of(weight)
}
