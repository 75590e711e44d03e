// Charts for the other tests to use.
import ./chart { Chart, Name, Person, PersonId }

pub fn named(family: Chart, name: Str) -> PersonId {
  family.people.ids().first_where(id => family.name_of(id) == name) else panic("no {name}")
}

pub fn names(family: Chart, people: [PersonId]) -> Text {
  people.map(id => Text(family.name_of(id))).join(" ")
}

fn find_or_add(edit family: Chart, word: Str) -> PersonId {
  name = word.trim_suffix("†")
  if family.people.values.any(person => person.name == name) { return named(family, name) }
  family.add(Person { name: Name(name), is_living: name == word })
}

// Builds a chart from clauses such as "Ann born Bo† Cy; Ann full Di; Ed simple Cy; Flo". A dagger
// on a name's first use marks that person as deceased.
pub fn family_of(clauses: Str) -> Chart {
  var family = Chart.new()
  for clause in clauses.split(';') {
    words = clause.words().list()
    child = find_or_add(edit family, words[0])
    for at in 2..words.size {
      parent = find_or_add(edit family, words[at])
      match words[1] {
        "born" => family.add_birth(child, parent)
        "simple" => family.add_adoption(child, parent, :simple)
        "full" => family.add_adoption(child, parent, :full)
        else => panic("no such link: {words[1]}")
      }
    }
  }

  family
}
