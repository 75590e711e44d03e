// A chart as JSON. Reading makes each link through the Chart, so a file that was edited by hand
// has to keep the same rules as the editor does.
import graph
import json { Json }
import system
import ./chart { Adoption, Chart, Name, Person, PersonId, Refusal }
import ./dates

data SavedChart { people: List<SavedPerson> }

data SavedPerson {
  id: Int,
  name: Name,
  is_living: Bool,
  born: Text? = none,
  died: Text? = none,
  born_to: List<Int> = [],
  adoptions: List<SavedAdoption> = [],
}

data SavedAdoption { by: Int, kind: Adoption }

SavedChart is Json { is_saved = true }

pub type Damage =
  | repeated_id(Int)
  | unknown_id(Int)
  | bad_date(Int, dates.Problem)
  | refused(Int, Refusal)

pub Damage is Shown {
  fn text(self) -> LogLine {
    match self {
      :repeated_id(id) => "two people have the id {id}"
      :unknown_id(id) => "nobody has the id {id}"
      :bad_date(id, problem) => "person {id}: a date {system.unquoted_line(problem.message)}"
      :refused(id, refusal) => "person {id}: {system.unquoted_line(refusal.message)}"
    }
  }
}

pub fn encode(family: Chart) -> Text {
  people = family.people.ids().map(person => SavedPerson {
    id: saved_id(family, person),
    name: family.people.at(person).name,
    is_living: family.is_living(person),
    born: family.people.at(person).born?.text,
    died: family.people.at(person).died?.text,
    born_to: family.births.rights_of(person).map(parent => saved_id(family, parent)),
    adoptions: family.adoptions.rights_of(person).map(parent => SavedAdoption {
      by: saved_id(family, parent),
      kind: family.adoptions.at(person, parent),
    }),
  })

  json.pretty(json.encode(SavedChart { people })) + "\n"
}

fn saved_id(family: Chart, person: PersonId) -> Int { family.people.position_of(person) + 1 }

pub fn decode(bytes: [u8]) -> Chart {
  people = json.decode_saved<SavedChart>(bytes).people
  var family = Chart.new(), ids = Map<Int, PersonId>()
  for saved in people {
    if ids.has(saved.id) { fail Damage.repeated_id(saved.id) }
    ids[saved.id] = family.add(person_of(saved))
  }

  for id in parents_first(people, ids) {
    saved = people[family.people.position_of(ids[id])]
    link(edit family, ids, saved) catch refusal { fail Damage.refused(id, refusal) }
  }

  family
}

fn person_of(saved: SavedPerson) -> Person {
  (born, died) = (dates.parse(saved.born else ""), dates.parse(saved.died else "")) catch problem {
    fail Damage.bad_date(saved.id, problem)
  }

  person = Person { name: saved.name, is_living: saved.is_living, born, died }
  if person.refusal() is some(refusal) { fail Damage.refused(saved.id, refusal) }
  person
}

// In this order a child has no descendants yet when it's linked, so each link is quick to check.
fn parents_first(people: [SavedPerson], ids: Map<Int, PersonId>) -> List<Int> {
  var links = List<(Int, Int)>()
  for saved in people {
    for parent in saved.born_to + saved.adoptions.map(adoption => adoption.by) {
      if not ids.has(parent) { fail Damage.unknown_id(parent) }
      links.push((saved.id, parent))
    }
  }

  match graph.dependency_order(ids.keys(), links) {
    :sorted(order) => order
    :cycle(cycle) => fail Damage.refused(cycle[0], :own_ancestor)
  }
}

fn link(edit family: Chart, ids: Map<Int, PersonId>, saved: SavedPerson) {
  child = ids[saved.id]
  for parent in saved.born_to { family.add_birth(child, ids[parent]) }
  for adoption in saved.adoptions {
    // The Chart would take a second one for a conversion, and the first would be lost.
    if family.adoptions.has(child, ids[adoption.by]) { fail Refusal.already_recorded }
    family.add_adoption(child, ids[adoption.by], adoption.kind)
  }
}
