// The rules that the screens and the settings share. Each is a list in which every entry has an id
// and a name of its own.
import ./names { as_read, reads_as_blank }

pub trait Listed {
  listed_id(self) -> Int
  listed_name(self) -> Str
}

// Whether any entry but this one has a name that reads the same.
pub fn is_taken<T: Listed>(entries: [T], name: Str, id: Int) -> Bool {
  entries.any(other => other.listed_id() != id and as_read(other.listed_name()) == as_read(name))
}

// The lowest id under `limit` that no entry has.
pub fn free_id<T: Listed>(entries: [T], limit: Int) -> Int? {
  for id in 0..limit {
    if place_of(entries, id) is none { return id }
  }

  none
}

// Where the entry is, if it may have this name. It may not if the name is blank or is another's.
pub fn place_to_rename<T: Listed>(entries: [T], id: Int, name: Str) -> Size? {
  if reads_as_blank(name) or is_taken(entries, name, id) { return none }
  place_of(entries, id)
}

pub fn place_of<T: Listed>(entries: [T], id: Int) -> Size? {
  entries.find_where(entry => entry.listed_id() == id)
}
