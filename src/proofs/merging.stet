// Why a merge makes nobody their own ancestor. No parent of either entry descends from one of
// them, and a loop through the merged person would need such a parent.
part of chart

spec fn Chart.descends_from_either(self, person: PersonId, a: PersonId, b: PersonId) -> Bool {
  @descends(person, a) or @descends(person, b)
}

proof fn descends_from_self(family: Chart, person: PersonId) {
  claim family.descends(person, person)

  prove is_recorded(family.births, family.adoptions, Lineage { people: [person] })
}

proof fn parent_is_no_descendant(family: Chart, child: PersonId, parent: PersonId) {
  require family.births.has(child, parent) or family.adoptions.has(child, parent)
  claim not family.descends(parent, child)

  prove every line: Lineage {
    not (is_recorded(family.births, family.adoptions, line) and line.leads(parent, child))
  } by {
    longer = Lineage { people: [child] + line.people }
    prove if is_recorded(family.births, family.adoptions, line) and line.leads(parent, child) {
      is_recorded(family.births, family.adoptions, longer) and longer.is_loop()
    }
  }
}

proof fn are_not_linked(family: Chart, a: PersonId, b: PersonId) {
  require not family.descends(a, b)
  claim not (family.births.has(a, b) or family.adoptions.has(a, b))
  claim not (family.births.has(a, a) or family.adoptions.has(a, a))

  descends_from_self(family, a)
  if family.births.has(a, b) or family.adoptions.has(a, b) { child_descends(family, a, b, b) }
  if family.births.has(a, a) or family.adoptions.has(a, a) { parent_is_no_descendant(family, a, a) }
}

spec fn moves_only(
  before: Chart,
  births: Births,
  adoptions: Adoptions,
  kept: PersonId,
  duplicate: PersonId,
) -> Bool {
  every a: PersonId {
    every b: PersonId {
      if births.has(a, b) or adoptions.has(a, b) {
        had_link(before.births, a, b, duplicate, kept)
          or had_link(before.adoptions, a, b, duplicate, kept)
      }
    }
  }
}

// A link after the merge passes descent from the two entries on to its child, who is neither.
proof fn link_descends(
  before: Chart,
  child: PersonId,
  parent: PersonId,
  kept: PersonId,
  duplicate: PersonId,
) {
  require had_link(before.births, child, parent, duplicate, kept)
    or had_link(before.adoptions, child, parent, duplicate, kept)
  require not before.descends(kept, duplicate) and not before.descends(duplicate, kept)
  require before.descends_from_either(parent, kept, duplicate)
  claim before.descends_from_either(child, kept, duplicate) and child != kept

  descends_from_self(before, duplicate)
  if before.births.has(child, parent) or before.adoptions.has(child, parent) {
    parent_is_no_descendant(before, child, parent)
    child_descends(
      before,
      child,
      parent,
      if before.descends(parent, kept) { kept } else { duplicate },
    )
  } else if child == kept
      and (before.births.has(duplicate, parent) or before.adoptions.has(duplicate, parent)) {
    // The duplicate's parent can't descend from the duplicate.
    parent_is_no_descendant(before, duplicate, parent)

    // Nor can they descend from the kept entry, or the duplicate would too.
    child_descends(before, duplicate, parent, kept)
  } else {
    // What's left is a link that was to the duplicate as a parent.
    child_descends(before, child, duplicate, duplicate)
  }
}

proof fn merged_line_descends(
  before: Chart,
  births: Births,
  adoptions: Adoptions,
  kept: PersonId,
  duplicate: PersonId,
  line: Lineage,
  first: Int,
  last: Int,
) {
  require moves_only(before, births, adoptions, kept, duplicate)
  require not before.descends(kept, duplicate) and not before.descends(duplicate, kept)
  require is_recorded(births, adoptions, line) and 0 <= first <= last < line.people.size
  claim if before.descends_from_either(line.people[last], kept, duplicate) {
    before.descends_from_either(line.people[first], kept, duplicate)
      and (first == last or line.people[first] != kept)
  }

  decreases last - first

  if first < last and before.descends_from_either(line.people[last], kept, duplicate) {
    merged_line_descends(before, births, adoptions, kept, duplicate, line, first + 1, last)
    link_descends(before, line.people[first], line.people[first + 1], kept, duplicate)
  }
}

proof fn merge_makes_no_loop(
  before: Chart,
  births: Births,
  adoptions: Adoptions,
  kept: PersonId,
  duplicate: PersonId,
) {
  require moves_only(before, births, adoptions, kept, duplicate)
  require not before.descends(kept, duplicate) and not before.descends(duplicate, kept)
  claim every line: Lineage {
    not (is_recorded(births, adoptions, line) and line.is_loop())
  }

  descends_from_self(before, kept)
  prove every line: Lineage {
    if is_recorded(births, adoptions, line) and line.is_loop() {
      is_recorded(before.births, before.adoptions, line)
    }
  } by {
    end = line.people.size - 1
    prove every at in 0..line.people.size { line.people[at] != kept } by {
      merged_line_descends(before, births, adoptions, kept, duplicate, line, 0, at)
      merged_line_descends(before, births, adoptions, kept, duplicate, line, at, end)
    }
  }
}

// Whether each link is as it was, apart from new ones that copy one person's for another.
spec fn only_copies<V: Copy + Equal>(
  after: Links<V>,
  before: Links<V>,
  from: PersonId,
  to: PersonId,
) -> Bool {
  every child: PersonId {
    every parent: PersonId {
      after.get(child, parent) == before.get(child, parent)
        or (not before.has(child, parent)
          and ((child == to and after.get(child, parent) == before.get(from, parent))
            or (parent == to and after.get(child, parent) == before.get(child, from))))
    }
  }
}

proof fn finds_three_parents(family: Chart, a: PersonId, b: PersonId, parents: [PersonId]) {
  require every parent in parents { family.births.has(a, parent) or family.births.has(b, parent) }
  require every i in 0..parents.size {
    every j in 0..i { parents[i] != parents[j] }
  }

  claim if parents.size > 2 { family.have_three_parents(a, b) }

  if parents.size > 2 {
    prove parents[0] != parents[1] and parents[0] != parents[2] and parents[1] != parents[2]
  }
}
