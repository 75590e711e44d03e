// Charts for the other tests to use.
import ./chart { Adoption, Chart, Name, Person, PersonId }
import ./chart_file

const example: [u8] = embed "../examples/martin.json"

// The 18 people of README.md's example.
pub fn martin_family() -> Chart { chart_file.decode(example) }

pub fn named(family: Chart, name: Str) -> PersonId {
  family.people.ids().first_where(id => family.name_of(id) == name) else panic("no {name}")
}

pub fn names(family: Chart, people: [PersonId]) -> Text {
  people.map(id => Text(family.name_of(id))).join(" ")
}

fn find_or_add(edit family: Chart, word: Str) -> PersonId {
  name = word.trim_suffix("†")
  if family.people.values.any(person => person.name == name) { return named(family, name) }
  family.add(Person { name: Name(name), is_living: name == word })
}

// Builds a chart from clauses such as "Ann born Bo† Cy; Ann full Di; Ed simple Cy; Flo". A dagger
// on a name's first use marks that person as deceased.
pub fn family_of(clauses: Str) -> Chart {
  var family = Chart.new()
  for clause in clauses.split(';') {
    words = clause.words().list()
    child = find_or_add(edit family, words[0])
    for at in 2..words.size {
      parent = find_or_add(edit family, words[at])
      match words[1] {
        "born" => family.add_birth(child, parent)
        "simple" => family.add_adoption(child, parent, :simple)
        "full" => family.add_adoption(child, parent, :full)
        else => panic("no such link: {words[1]}")
      }
    }
  }

  family
}

// There are few people, so that generated links often meet.
pub type Who = Int where 0 <= it < 7

pub type Link = birth(Who, Who) | adoption(Who, Who, Adoption)

// Builds a tangled chart from generated links, leaving out those that the chart refuses.
pub fn tangle(links: [Link], living: [Bool; 7]) -> Chart {
  var family = Chart.new(), ids = List<PersonId>()
  for at, is_living in living {
    ids.push(family.add(Person { name: Name("P{at}"), is_living }))
  }

  for link in links {
    match link {
      :birth(child, parent) => family.add_birth(ids[child], ids[parent]) catch _ {}
      :adoption(child, parent, kind) => family.add_adoption(
        ids[child],
        ids[parent],
        kind,
      ) catch _ {}
    }
  }

  family
}
