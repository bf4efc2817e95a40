// The words for units, and which of a heading's units are meant for the rows below it.
import unicode
import ./words { words_as_written, words_spelled_out }

pub type Unit = microns | millimeters | mesh

pub table unit_named(word: Str) -> Unit? {
  "µm" or "μm" or "µ" or "μ" or "um" or "micron" or "microns" => :microns
  "micrometer" or "micrometers" or "micrometre" or "micrometres" => :microns
  "mm" or "millimeter" or "millimeters" or "millimetre" or "millimetres" => :millimeters
  "mesh" => :mesh
  else   => none
}

pub table grams_in(word: Str) -> F64? {
  "g" or "gm" or "gram" or "grams"  => 1.0
  "kg" or "kilogram" or "kilograms" => 1000.0
  else                              => none
}

// The first of these that a heading names is its unit, so "Mesh opening (µm)" is in micrometers.
const precedence: List<Unit> = [:microns, :millimeters, :mesh]

pub fn opening_unit_among(words: [Text]) -> Unit? {
  named = words.filter_map(word => unit_named(word))
  precedence.first_where(unit => named.has(unit))
}

// "Sieve No." is over mesh numbers, and so is a plain "No.", but "Lot no." and "No drying" aren't.
pub fn numbers_its_sieves(heading: Str) -> Bool {
  cell_end = heading.bytes.find_where(byte => byte is '.' | '\t' | ';' | ',')
  if cell_end is some(end) and words_as_written(heading[..end]) == ["no"] { return true }
  words = words_spelled_out(heading)
  for at in 1..words.size {
    is_a_sieve = words[at - 1] is "sieve" | "screen" | "us" | "astm" | "standard"
    if is_a_sieve and words[at] is "no" | "number" { return true }
  }

  false
}

// A figure's own unit says nothing about the rows. That's the unit just after it, as in "Total
// 0.1 kg" or "Total under 45 µm", or else a unit of weight just before it, as in "Total (kg): 0.1".
pub fn words_without_own_units(heading: Str) -> List<Text> {
  phrases = phrases_of(heading)
  var words = List<Text>()
  for at, phrase in phrases {
    ends_with_own_unit = phrases.get(at + 1)?.follows_bare_figure == true
      and phrase.words.last() is some(word)
      and grams_in(word) is not none
    words.extend(
      if ends_with_own_unit { phrase.words[..phrase.words.size - 1] } else { phrase.words[..] }
    )
  }

  words
}

// Some words that come before, between or after a heading's figures. A unit just after a figure
// isn't among them, and a figure that has no such unit is bare.
data Phrase { words: List<Text>, follows_bare_figure: Bool }

fn phrases_of(heading: Str) -> List<Phrase> {
  pieces = unicode.split_where(heading, c => c is '0'..='9')
  var phrases: List<Phrase> = [
    Phrase { words: words_spelled_out(pieces[0]), follows_bare_figure: false },
  ]
  for at in 1..pieces.size {
    phrase = phrase_after_figure(pieces[at])

    // Digits with no phrase between them, as in "2.1" or "100 g 0.1", count as one figure.
    if not phrase.words.is_empty() or at == pieces.size - 1 { phrases.push(phrase) }
  }

  phrases
}

fn phrase_after_figure(text: Str) -> Phrase {
  words = words_spelled_out(text)
  if words.first() is some(word) and is_own_unit(word, text) {
    Phrase { words: words[1..], follows_bare_figure: false }
  } else {
    Phrase { words, follows_bare_figure: true }
  }
}

// A total is a weight, so a unit of size is only its own if just spaces come between them. In
// "Total 100 (mesh)" it isn't.
fn is_own_unit(word: Str, after_figure: Str) -> Bool {
  is_next = unicode.trim_where(after_figure, c => c.is_space() and c != '\t').starts_with(word)
  grams_in(word) is not none or (unit_named(word) is not none and is_next)
}
