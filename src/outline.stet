// Lays a chart out as an outline of descendants, with a row for each person in each household:
//
//     Paul
//     + Anne
//     ├─ Claire
//     └─ Marc
//     + Sophie
//     └─ Luc
//
// A household is some parents and the children that they have together, so half-blood siblings
// are in different ones. It's drawn once, below one of its parents.
import ./chart { Adoption, Chart, PersonId }

// How a child came into a household.
pub type Descent = birth | cut_birth | adoption(Adoption)

pub type Role = founder | partner | child(Descent)

// `guides` is the lines to the left of the name, and `depth` counts generations from the founder.
pub data Row { person: PersonId, role: Role, depth: Size, guides: Text }

pub const columns_per_generation = 3

pub type Outline {
  pub readonly rows: List<Row> = [],
  // Each person's rows, beginning with the one that has their own households below it.
  places: Map<PersonId, List<Size>> = Map(),
}

pub fn Outline.rows_of(self, person: PersonId) -> [Size] { @places[person] }

// A child's own households are drawn only once, in the household that's their home.
data Child { person: PersonId, descent: Descent, is_home: Bool }

data Household { partners: List<PersonId>, children: List<Child> }

// A row that's yet to be drawn. If households are drawn below it, `indent` is their guides.
data Pending { row: Row, indent: Text? }

pub fn Outline.new(family: Chart) -> Outline {
  everyone = family.by_name(family.people.ids())
  households = households_by_head(family, everyone)
  var outline = Outline {}, pending = List<Pending>()
  for person in reverse everyone {
    is_only_a_partner = not households.has(person) and family.has_recorded_children(person)
    if not family.has_recorded_parents(person) and not is_only_a_partner {
      pending.push(Pending {
        row: Row { person, role: :founder, depth: 0, guides: "" },
        indent: "",
      })
    }
  }

  while pending.pop() is some(next) {
    edit places = outline.places.get_or_insert(next.row.person, [])
    places.insert(if next.indent is none { places.size } else { 0 }, outline.rows.size)
    outline.rows.push(next.row)
    if next.indent is some(indent) and households.get(next.row.person) is some(own) {
      pending += own
        .flat_map(household => household_rows(household, next.row.depth, indent))
        .reversed()
    }
  }

  outline
}

fn household_rows(household: Household, depth: Size, indent: Str) -> List<Pending> {
  var rows = household.partners.map(person => {
    Pending { row: Row { person, role: :partner, depth, guides: "{indent}+ " }, indent: none }
  })

  for at, child in household.children {
    (branch, below) = if at == household.children.size - 1 {
      ("└─ ", "   ")
    } else {
      ("├─ ", "│  ")
    }

    rows.push(Pending {
      row: Row {
        person: child.person,
        role: :child(child.descent),
        depth: depth + 1,
        guides: indent + branch,
      },
      indent: if child.is_home { indent + below } else { none },
    })
  }

  rows
}

// Returns the households that are drawn below each person.
fn households_by_head(family: Chart, everyone: [PersonId]) -> Map<PersonId, List<Household>> {
  groups = children_by_parents(family, everyone)
  var household_counts = Map<PersonId, Int>()
  for parents, _ in groups {
    for parent in parents { household_counts.increment(parent) }
  }

  var households = Map<PersonId, List<Household>>()
  for parents, children in groups {
    // This keeps a line of descent together, and then the children of one person's several unions.
    head = parents.min_by(
      parent => (not family.has_recorded_parents(parent), -household_counts[parent])
    ) else panic("a household has a parent")
    household = Household { partners: parents.filter(parent => parent != head), children }

    // Children with no second parent go first, or they'd seem to belong to the partner above them.
    edit own = households.get_or_insert(head, [])
    own.insert(if parents.size == 1 { 0 } else { own.size }, household)
  }

  households
}

fn children_by_parents(family: Chart, everyone: [PersonId]) -> Map<List<PersonId>, List<Child>> {
  var groups = Map<List<PersonId>, List<Child>>()
  for person in everyone {
    var has_home = false
    for (descent, parents) in origins(family, person) {
      is_home = not has_home and descent is not :cut_birth
      has_home = has_home or is_home

      // Namesakes are put in order too, so that one couple always makes the same key.
      key = family.by_name(parents.sorted_by(parent => parent.number()))
      groups.get_or_insert(key, []).push(Child { person, descent, is_home })
    }
  }

  groups
}

// Returns each way in which this person came into a household, with its parents.
pub fn origins(family: Chart, person: PersonId) -> List<(Descent, List<PersonId>)> {
  birth: Descent = if family.is_fully_adopted(person) { :cut_birth } else { :birth }
  var found: List<(Descent, List<PersonId>)> = [(birth, family.births.rights_of(person))]
  for kind in Adoption.all {
    adopters = family.adoptions.rights_of(person)
      .filter(parent => family.adoptions.get(person, parent) == kind)
    found.push((:adoption(kind), adopters))
  }

  found.filter(((_, parents)) => not parents.is_empty())
}
