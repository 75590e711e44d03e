// Finds people by their name, or by part of it.
import unicode
import extra/fuzzy
import ./chart { Chart, PersonId }

// Everyone in alphabetical order, and the key of each one's name.
pub type Directory { people: List<PersonId>, keys: List<Text> }

pub fn Directory.new(family: Chart) -> Directory {
  people = family.by_name(family.people.ids())
  Directory { keys: people.map(person => key_of(family.name_of(person))), people }
}

// Two names are the same if they differ only in case, in spacing or in characters that can't be
// seen. Accents count.
pub fn key_of(name: Str) -> Text {
  var visible = ""
  for c in name.chars {
    if not unicode.is_default_ignorable(c) { visible.push_char(c) }
  }

  unicode.name_key(unicode.words(visible).join(" "))
}

// Returns everyone whose name has the typed letters in order, with the best match first.
pub fn Directory.matches(self, typed: Str) -> List<PersonId> {
  key = key_of(typed)
  ranked = fuzzy.query(key).best_match_indexes(@keys, @keys.size)

  // That ranking ignores accents and the order of words, so it may not put a whole name first.
  ranked.sorted_by(at => @keys[at] != key).map(at => @people[at])
}
