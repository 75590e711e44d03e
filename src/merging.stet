// Makes one person of two entries on a chart.
part of chart

type Links<V> = ManyToMany<Person, Person, V>

// Whether the duplicate is gone, the entry that's kept has all that both had, and everyone else is
// as before.
pub spec fn Chart.is_merge_of(self, before: Chart, kept: PersonId, duplicate: PersonId) -> Bool {
  not @people.has(duplicate)
    and (@people.get(kept) is some(person)
      and before.people.get(kept) is some(one)
      and before.people.get(duplicate) is some(other)
      and person.unites(one, other))
    and has_same_links(@births, before.births, duplicate, kept)
    and has_same_links(@adoptions, before.adoptions, duplicate, kept)
    and every id: PersonId {
      id == kept or id == duplicate or @people.get(id) == before.people.get(id)
    }
}

spec fn Person.unites(self, kept: Person, duplicate: Person) -> Bool {
  @name == kept.name
    and @is_living == (kept.is_living and duplicate.is_living)
    and is_union(@born, kept.born, duplicate.born)
    and is_union(@died, kept.died, duplicate.died)
}

spec fn is_union(date: Date?, a: Date?, b: Date?) -> Bool {
  (a is none or date == a) and (b is none or date == b) and (date == a or date == b)
}

// With one person's id written for another's, no link is lost or changes its kind, and none is new.
spec fn has_same_links<V: Copy + Equal>(
  after: Links<V>,
  before: Links<V>,
  from: PersonId,
  to: PersonId,
) -> Bool {
  every child: PersonId {
    every parent: PersonId {
      (if before.has(child, parent) {
        after.get(if child == from { to } else { child }, if parent == from { to } else { parent })
          == before.get(child, parent)
      }) and (if after.has(child, parent) { had_link(before, child, parent, from, to) })
    }
  }
}

spec fn had_link<V: Copy + Equal>(
  before: Links<V>,
  child: PersonId,
  parent: PersonId,
  from: PersonId,
  to: PersonId,
) -> Bool {
  child != from
    and parent != from
    and (before.has(child, parent)
      or (child == to and before.has(from, parent))
      or (parent == to and before.has(child, from)))
}

spec fn Chart.disagree(self, a: PersonId, b: PersonId) -> Bool {
  @have_three_parents(a, b)
    or (@people.get(a) is some(one)
      and @people.get(b) is some(other)
      and (differ(one.born, other.born) or differ(one.died, other.died)))
    or differ_in_a_link(@adoptions, a, b)
}

spec fn Chart.have_three_parents(self, a: PersonId, b: PersonId) -> Bool {
  any x: PersonId {
    any y: PersonId {
      any z: PersonId {
        x != y
          and x != z
          and y != z
          and (@births.has(a, x) or @births.has(b, x))
          and (@births.has(a, y) or @births.has(b, y))
          and (@births.has(a, z) or @births.has(b, z))
      }
    }
  }
}

spec fn differ_in_a_link<V: Copy + Equal>(links: Links<V>, a: PersonId, b: PersonId) -> Bool {
  any other: PersonId {
    differ(links.get(a, other), links.get(b, other))
      or differ(links.get(other, a), links.get(other, b))
  }
}

spec fn differ<T: Copy + Equal>(a: T?, b: T?) -> Bool {
  a is some(one) and b is some(other) and one != other
}

spec fn Person.died_before(self, other: Person) -> Bool {
  @died is some(death) and other.born is some(birth) and birth.is_by(death) is :no
}

// Gives the entry that's kept all the links and dates of the duplicate, and removes the duplicate.
pub fn Chart.merge(edit self, kept: PersonId, duplicate: PersonId) {
  require @people.has(kept) and @people.has(duplicate) and kept != duplicate
  claim if succeeds { @is_merge_of(old self, kept, duplicate) } else { identical(self, old self) }

  // No merge is refused without cause.
  claim fails
    == ((old self).disagree(kept, duplicate)
      or (old self).descends(kept, duplicate)
      or (old self).descends(duplicate, kept)
      or (old @people).at(kept).died_before((old @people).at(duplicate))
      or (old @people).at(duplicate).died_before((old @people).at(kept)))

  if @disagreement(kept, duplicate) is some(refusal) { fail refusal }

  // Entries that agree may still add up to someone who can't be on a chart.
  person = @people.at(kept).merged_with(@people.at(duplicate))
  if person.refusal() is some(refusal) { fail refusal }
  if @would_be_own_ancestor(kept, duplicate) or @would_be_own_ancestor(duplicate, kept) {
    fail Refusal.own_ancestor
  }

  spec before = self
  proof are_not_linked(before, kept, duplicate)
  proof are_not_linked(before, duplicate, kept)
  move_links(edit @births, duplicate, kept)
  move_links(edit @adoptions, duplicate, kept)
  proof merge_makes_no_loop(before, @births, @adoptions, kept, duplicate)
  @people.at(kept) = person
  _ = @people.remove(duplicate)
}

// Returns what a merge of these two would have to guess, if anything.
fn Chart.disagreement(self, a: PersonId, b: PersonId) -> Refusal? {
  claim (result is not none) == @disagree(a, b)

  parents = Set.of(@births.rights_of(a) + @births.rights_of(b)).keys()
  proof finds_three_parents(self, a, b, parents)
  if parents.size > 2 { return :different_parents }
  if conflict(@people.at(a).born, @people.at(b).born) { return :different_births }
  if conflict(@people.at(a).died, @people.at(b).died) { return :different_deaths }
  if @adoptions.rights_of(b)
      .any(parent => conflict(@adoptions.get(a, parent), @adoptions.get(b, parent))) {
    return :adopted_both_ways
  }

  if @adoptions.lefts_of(b)
      .any(child => conflict(@adoptions.get(child, a), @adoptions.get(child, b))) {
    return :adopts_both_ways
  }

  none
}

// Two dates are only equal if they're typed the same.
fn conflict<T: Equal>(a: T?, b: T?) -> Bool { a is not none and b is not none and a != b }

fn Person.merged_with(self, duplicate: Person) -> Person {
  Person {
    name: @name,
    is_living: @is_living and duplicate.is_living,
    born: @born else duplicate.born,
    died: @died else duplicate.died,
  }
}

// A link that both have is kept once, since `add` leaves an existing one alone.
fn move_links<V: Copy + Equal>(edit links: Links<V>, from: PersonId, to: PersonId) {
  proved require from != to and not differ_in_a_link(links, to, from)
  proved require not (links.has(from, from) or links.has(from, to) or links.has(to, from))
  claim has_same_links(links, old links, from, to)

  (parents, children) = (links.rights_of(from), links.lefts_of(from))
  for at, parent in parents {
    invariant only_copies(links, old links, from, to)
    invariant every done in parents[..at] { links.has(to, done) }

    _ = links.add(to, parent, links.at(from, parent))
  }

  for at, child in children {
    invariant only_copies(links, old links, from, to)
    invariant every done in parents { links.has(to, done) }
    invariant every done in children[..at] { links.has(done, to) }

    _ = links.add(child, to, links.at(child, from))
  }

  links.remove_left(from)
  links.remove_right(from)
}
