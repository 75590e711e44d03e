import ./families { Link, family_of, named, tangle }

fn drawn(clauses: Str) -> Text {
  family = family_of(clauses)
  lines = Outline.new(family).rows.map(row => {
    note = match row.role {
      :child(:cut_birth) => " cut"
      :child(:adoption(kind)) => " {kind.name}"
      else => ""
    }

    "{row.guides}{family.name_of(row.person)}{note}"
  })

  lines.join("\n")
}

test "half-blood siblings are below different partners" {
  expect drawn(
    "Marc born Anne Paul; Claire born Paul Anne; Luc born Sophie Paul; Zoe born Paul; Tom born Claire"
  ) == """
    Paul
    └─ Zoe
    + Anne
    ├─ Claire
    │  └─ Tom
    └─ Marc
    + Sophie
    └─ Luc
    """
}

test "a fully adopted child's descendants are in the adoptive family" {
  expect drawn("Bo born Ann; Bo full Eve; Kid born Bo; Cy born Ann; Cy simple Eve; Loner") == """
    Ann
    ├─ Bo cut
    └─ Cy
    Eve
    ├─ Bo full
    │  └─ Kid
    └─ Cy simple
    Loner
    """
}

test "a person's first place is the one with their descendants" {
  family = family_of("Bo born Ann; Bo full Eve; Kid born Bo")
  expect Outline.new(family).rows_of(named(family, "Bo")) == [3, 1]
}

test "everyone is drawn, and each child once for each way that they have parents" (
  links: [Link; 12],
) {
  family = tangle(links, [true; 7])
  outline = Outline.new(family)
  for person in family.people.ids() {
    rows = outline.rows_of(person).map(at => outline.rows[at])
    expect rows.size > 0 and rows.all(row => row.person == person)
    expect rows.count(row => row.role is :child(_)) == origins(family, person).size
  }
}

// Reads the parents of a child's row as a person would: the last partners drawn at the depth above
// it, and whoever they're drawn below.
fn drawn_parents(rows: [Row], at: Size) -> List<PersonId> {
  depth = rows[at].depth - 1
  head = rows[..at].find_last_where(row => row.depth == depth and row.role is not :partner)
    else panic("a child is below someone")
  var partners = List<PersonId>()
  for above in head + 1..at {
    if rows[above].depth != depth { continue }
    if rows[above - 1].role is not :partner { partners.clear() }
    partners.push(rows[above].person)
  }

  [rows[head].person] + partners
}

test "the outline shows each birth and adoption once, as what it is, and no others" (
  links: [Link; 12],
) {
  family = tangle(links, [true; 7])
  rows = Outline.new(family).rows
  var shown = List<(PersonId, PersonId, Descent)>()
  for at, row in rows {
    if row.role is :child(descent) {
      shown += drawn_parents(rows, at).map(parent => (row.person, parent, descent))
    }
  }

  everyone = family.people.ids()
  var recorded = List<(PersonId, PersonId, Descent)>()
  for child in everyone {
    is_cut = everyone.any(other => family.adoptions.get(child, other) == :full)
    for parent in everyone {
      if family.births.has(child, parent) {
        recorded.push((child, parent, if is_cut { :cut_birth } else { :birth }))
      }

      if family.adoptions.get(child, parent) is some(kind) {
        recorded.push((child, parent, :adoption(kind)))
      }
    }
  }

  expect shown.size == recorded.size and recorded.all(link => shown.has(link))
}
