// The ways to split a heading into words. The rules that look for words need different ones, and
// giving a rule another's would change what's read. words.tests shows where they differ.
import unicode
import ../names { as_read }

// For the words that refuse a paste or name its weights. They have to be found wherever a reader
// would see them, so "ﬁner" from a PDF is "finer", and an invisible mark doesn't end a word.
pub fn words_as_read(heading: Str) -> List<Text> {
  filled(unicode.split_where(as_read(heading), c => not unicode.is_word_char(c)))
}

// For the names of other meshes, which may have dots. It's `words_as_read`, except that initials
// make one word, so "B.S.S.No." is "bss" and "no", and "A.B.S." doesn't have "bs".
pub fn words_with_initials_joined(heading: Str) -> List<Text> {
  visible = as_read(heading)
  var words = List<Text>()
  for dotted in unicode.split_where(visible, c => c != '.' and not unicode.is_word_char(c)) {
    var follows_initial = false
    for piece in dotted.split('.') {
      is_initial = piece.char_count() == 1
      if is_initial and follows_initial {
        words[words.size - 1].add(piece)
      } else if not piece.is_empty() {
        words.push(piece)
      }

      follows_initial = is_initial
    }
  }

  words
}

// For units, which count whatever touches them. Any mark ends a word, even an invisible one or a
// footnote's raised letter, except that a soft hyphen is within one.
pub fn words_as_written(text: Str) -> List<Text> {
  unbroken = text.replace("\u{ad}", "")
  filled(unicode.split_where(unbroken, c => {
    not unicode.is_word_char(c)
      or unicode.is_default_ignorable(c)
      or unicode.category(c) == :modifier_letter
  }))
}

// It's `words_as_written`, except that "U.S." and "#" are words too, so "U.S. #" reads as "US No."
// does. The rule for a plain "No." can't use it, since a column of "#" may just count the rows.
pub fn words_spelled_out(text: Str) -> List<Text> {
  words_as_written(text.replace("u.s.", "us ").replace("#", " no "))
}

fn filled(runs: [Str]) -> List<Text> {
  runs.filter(run => not run.is_empty()).map(run => Text(run))
}
