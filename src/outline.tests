import ./families { Link, family_of, named, tangle }

fn drawn(clauses: Str) -> Text {
  family = family_of(clauses)
  lines = Outline.new(family).rows.map(row => {
    note = match row.role {
      :child(:cut_birth) => " cut"
      :child(:adoption(kind)) => " {kind.name}"
      else => ""
    }

    "{row.guides}{family.name_of(row.person)}{note}"
  })

  lines.join("\n")
}

test "half-blood siblings are below different partners" {
  expect drawn(
    "Marc born Anne Paul; Claire born Paul Anne; Luc born Sophie Paul; Zoe born Paul; Tom born Claire"
  ) == """
    Paul
    └─ Zoe
    + Anne
    ├─ Claire
    │  └─ Tom
    └─ Marc
    + Sophie
    └─ Luc
    """
}

test "a fully adopted child's descendants are in the adoptive family" {
  expect drawn("Bo born Ann; Bo full Eve; Kid born Bo; Cy born Ann; Cy simple Eve; Loner") == """
    Ann
    ├─ Bo cut
    └─ Cy
    Eve
    ├─ Bo full
    │  └─ Kid
    └─ Cy simple
    Loner
    """
}

test "a person's first place is the one with their descendants" {
  family = family_of("Bo born Ann; Bo full Eve; Kid born Bo")
  expect Outline.new(family).rows_of(named(family, "Bo")) == [3, 1]
}

test "everyone is drawn, and each child once for each way that they have parents" (
  links: [Link; 12],
) {
  family = tangle(links, [true; 7])
  outline = Outline.new(family)
  for person in family.people.ids() {
    rows = outline.rows_of(person).map(at => outline.rows[at])
    expect rows.size > 0 and rows.all(row => row.person == person)
    expect rows.count(row => row.role is :child(_)) == origins(family, person).size
  }
}
