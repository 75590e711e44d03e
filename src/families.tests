// Charts for the other tests to use.
import ./chart { Adoption, Chart, Name, Person, PersonId }
import ./chart_file
import ./dates

const example: [u8] = embed "../examples/martin.json"

// The 18 people of README.md's example.
pub fn martin_family() -> Chart { chart_file.decode(example) }

pub fn named(family: Chart, name: Str) -> PersonId {
  family.people.ids().first_where(id => family.name_of(id) == name) else panic("no {name}")
}

pub fn names(family: Chart, people: [PersonId]) -> Text {
  people.map(id => Text(family.name_of(id))).join(" ")
}

fn find_or_add(edit family: Chart, word: Str) -> PersonId {
  name = word.trim_suffix("†")
  if family.people.values.any(person => person.name == name) { return named(family, name) }
  family.add(Person { name: Name(name), is_living: name == word })
}

// Builds a chart from clauses such as "Ann born Bo† Cy; Ann full Di; Ed simple Cy; Flo". A dagger
// on a name's first use marks that person as deceased.
pub fn family_of(clauses: Str) -> Chart {
  var family = Chart.new()
  for clause in clauses.split(';') {
    words = clause.words().list()
    child = find_or_add(edit family, words[0])
    for at in 2..words.size {
      parent = find_or_add(edit family, words[at])
      match words[1] {
        "born" => family.add_birth(child, parent)
        "simple" => family.add_adoption(child, parent, :simple)
        "full" => family.add_adoption(child, parent, :full)
        else => panic("no such link: {words[1]}")
      }
    }
  }

  family
}

// Gives people dates, from clauses such as "Ann 1950..2020-03; Bo Roux ..<2020; Cy 1962..".
pub fn with_dates(take family: Chart, clauses: Str) -> Chart {
  for clause in clauses.split(';') {
    (name, some(life)) = clause.trim().cut_last(' ') else panic("no dates in {clause}")
    (born, some(died)) = life.cut_text("..") else panic("no .. in {clause}")
    family.set_dates(named(family, name), dates.parse(born), dates.parse(died))
  }

  family
}

// These often overlap or meet, and 2021-01-09 is 300 days after 2020-03-15.
pub const sample_dates: [Str] = [
  "", "2020-03-15", "2020-03-16", "2020-03", "2020", "<2020-03-16", "<2020", "2021-01-09",
  "2021-01-10", "2021-01", "2021", "<2021-02", "1950",
]

// A position in `sample_dates`.
pub type When = Int where 0 <= it < 13

pub const unknown_date = When(sample_dates.find("") else panic("one sample is an unknown date"))

pub data Life { born: When, died: When }

// Gives each person of a tangle their generated dates, unless the chart refuses them.
pub fn with_lives(take family: Chart, lives: [Life; 7]) -> Chart {
  for at, life in lives {
    (born, died) = (dates.parse(sample_dates[life.born]), dates.parse(sample_dates[life.died]))
    family.set_dates(family.people.id_at(at), born, died) catch _ {}
  }

  family
}

// Few generated lives lack a date of birth, so this clears those of the people who are marked.
pub fn without_births(take lives: [Life; 7], is_unknown: [Bool; 7]) -> [Life; 7] {
  for at in 0..7 {
    if is_unknown[at] { lives[at].born = unknown_date }
  }

  lives
}

// There are few people, so that generated links often meet.
pub type Who = Int where 0 <= it < 7

pub type Link = birth(Who, Who) | adoption(Who, Who, Adoption)

// Builds a tangled chart from generated links, leaving out those that the chart refuses.
pub fn tangle(links: [Link], living: [Bool; 7]) -> Chart {
  var family = Chart.new(), ids = List<PersonId>()
  for at, is_living in living {
    ids.push(family.add(Person { name: Name("P{at}"), is_living }))
  }

  for link in links {
    match link {
      :birth(child, parent) => family.add_birth(ids[child], ids[parent]) catch _ {}
      :adoption(child, parent, kind) => family.add_adoption(
        ids[child],
        ids[parent],
        kind,
      ) catch _ {}
    }
  }

  family
}
