// Finds people by part of a name.
import unicode
import extra/fuzzy
import ./chart { Chart, PersonId }

// Everyone in alphabetical order.
pub type Directory { people: List<PersonId>, names: List<Text> }

pub fn Directory.new(family: Chart) -> Directory {
  people = family.by_name(family.people.ids())
  Directory { names: people.map(person => Text(family.name_of(person))), people }
}

// Returns everyone whose name has the typed letters in order, with the best match first.
pub fn Directory.matches(self, typed: Str) -> List<PersonId> {
  // A capital would make the query heed case, and "Luc martin" would find nobody.
  fuzzy.query(unicode.lower(typed)).best_match_indexes(@names, @names.size).map(at => @people[at])
}
