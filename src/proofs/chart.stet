// Why nobody can become their own ancestor. The search before each new link finds exactly the
// child's descendants, and a loop through that link would make the parent one of them.
part of chart

spec fn Chart.has_children_in(self, parent: PersonId, people: Set<PersonId>) -> Bool {
  every child: PersonId {
    if @births.has(child, parent) or @adoptions.has(child, parent) { people.has(child) }
  }
}

proof fn child_descends(family: Chart, child: PersonId, parent: PersonId, ancestor: PersonId) {
  require family.births.has(child, parent) or family.adoptions.has(child, parent)
  require family.descends(parent, ancestor)
  claim family.descends(child, ancestor)

  prove every line: Lineage {
    if is_recorded(family.births, family.adoptions, line) and line.leads(parent, ancestor) {
      family.descends(child, ancestor)
    }
  } by {
    longer = Lineage { people: [child] + line.people }
    prove is_recorded(family.births, family.adoptions, longer) and longer.leads(child, ancestor)
  }
}

// A set that holds the children of each of its members holds all of their descendants.
proof fn holds_descendants(
  family: Chart,
  people: Set<PersonId>,
  person: PersonId,
  ancestor: PersonId,
) {
  require people.has(ancestor) and every member in people { family.has_children_in(member, people) }
  claim if family.descends(person, ancestor) { people.has(person) }

  prove every line: Lineage {
    if is_recorded(family.births, family.adoptions, line) and line.leads(person, ancestor) {
      people.has(person)
    }
  } by {
    holds_line(family, people, line, 0)
  }
}

proof fn holds_line(family: Chart, people: Set<PersonId>, line: Lineage, at: Int) {
  require every member in people { family.has_children_in(member, people) }
  require is_recorded(family.births, family.adoptions, line)
  require 0 <= at < line.people.size and people.has(line.people[line.people.size - 1])
  claim people.has(line.people[at])
  decreases line.people.size - at

  if at + 1 < line.people.size { holds_line(family, people, line, at + 1) }
}

spec fn adds_only(
  before: Chart,
  births: Births,
  adoptions: Adoptions,
  child: PersonId,
  parent: PersonId,
) -> Bool {
  every a: PersonId {
    every b: PersonId {
      if births.has(a, b) or adoptions.has(a, b) {
        (a == child and b == parent) or before.births.has(a, b) or before.adoptions.has(a, b)
      }
    }
  }
}

proof fn makes_no_loop(
  before: Chart,
  births: Births,
  adoptions: Adoptions,
  child: PersonId,
  parent: PersonId,
) {
  require adds_only(before, births, adoptions, child, parent) and not before.descends(parent, child)
  claim every line: Lineage {
    not (is_recorded(births, adoptions, line) and line.is_loop())
  }

  prove is_recorded(before.births, before.adoptions, Lineage { people: [child] })
  prove every line: Lineage {
    if is_recorded(births, adoptions, line) and line.is_loop() {
      is_recorded(before.births, before.adoptions, line)
    }
  } by {
    prove every at in 1..line.people.size {
      not (line.people[at - 1] == child and line.people[at] == parent)
    } by {
      descends_along(before, births, adoptions, child, parent, line, 0, at - 1)
      descends_along(before, births, adoptions, child, parent, line, at, line.people.size - 1)
    }
  }
}

// The new link leads to no descendant of the child, so it makes nobody else into one.
proof fn descends_along(
  before: Chart,
  births: Births,
  adoptions: Adoptions,
  child: PersonId,
  parent: PersonId,
  line: Lineage,
  first: Int,
  last: Int,
) {
  require adds_only(before, births, adoptions, child, parent) and not before.descends(parent, child)
  require is_recorded(births, adoptions, line) and 0 <= first <= last < line.people.size
  claim if before.descends(line.people[last], child) { before.descends(line.people[first], child) }
  decreases last - first

  if first < last and before.descends(line.people[last], child) {
    descends_along(before, births, adoptions, child, parent, line, first + 1, last)
    child_descends(before, line.people[first], line.people[first + 1], child)
  }
}
