// How names, and the words of a pasted heading, are compared.
import unicode

// What a reader takes a name to be, which leaves out its case, extra spaces and invisible marks.
pub fn as_read(name: Str) -> Text {
  visible = unicode.split_where(name, unicode.is_default_ignorable).join("")
  unicode.name_key(unicode.words(visible).join(" "))
}

pub fn reads_as_blank(name: Str) -> Bool { as_read(name).is_empty() }
