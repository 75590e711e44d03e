// The people on a chart, their births and adoptions, and which of those tie a child to a parent.
part merging, proofs/chart, proofs/merging

import idmap { Id, IdMap, ManyToMany }
import text_search
import unicode
import ./dates { Date }

pub type Name = Text where not unicode.trim(it).is_empty(), "can't be blank"
pub data Person { name: Name, is_living: Bool = true, born: Date? = none, died: Date? = none }
pub type PersonId = Id<Person>
pub type Adoption = simple | full
pub data Birth {}
pub type Births = ManyToMany<Person, Person, Birth>
pub type Adoptions = ManyToMany<Person, Person, Adoption>

pub table Refusal   | message: Str {
  own_ancestor      | "nobody can be their own ancestor"
  third_parent      | "a child has at most two birth parents"
  already_recorded  | "that's already on the chart"
  living_but_died   | "nobody with a date of death can be living"
  died_before_birth | "the death is before the birth"
  different_parents | "they have more than two birth parents between them"
  different_births  | "their dates of birth aren't typed the same"
  different_deaths  | "their dates of death aren't typed the same"
  adopted_both_ways | "their adoptions by the same parent differ, simple and full"
  adopts_both_ways  | "their adoptions of the same child differ, simple and full"
}

// Each link has the child on its left and the parent on its right. One pair can have both a birth
// and an adoption, as when a mother and a stepfather adopt her child together.
pub type Chart {
  pub readonly people: IdMap<Person> = IdMap.new(),
  pub readonly births: Births = ManyToMany.new(),
  pub readonly adoptions: Adoptions = ManyToMany.new(),
}
  // Every birth and adoption names two people who are on the chart.
  claim @births.joins(@people, @people)
  claim @adoptions.joins(@people, @people)
  // Nobody has three birth parents.
  claim every child: PersonId { not has_three_parents(@births, child) }
  // Nobody is their own ancestor, through any births and adoptions, whether or not they're cut.
  claim every line: Lineage {
    not (is_recorded(@births, @adoptions, line) and line.is_loop())
  }
  // Nobody is living with a date of death, or certainly dead before their birth.
  claim every id: PersonId {
    if @people.get(id) is some(person) { person.is_possible() }
  }

pub fn Person.has_dates(self) -> Bool { @born is not none or @died is not none }

pub spec fn Person.is_possible(self) -> Bool {
  died = @died else return true
  not @is_living
    and not (@born is some(born) and every birth: Int {
      every death: Int {
        if born.allows(birth) and died.allows(death) { birth > death }
      }
    })
}

// Returns why this person can't be on a chart, if they can't.
pub fn Person.refusal(self) -> Refusal? {
  claim (result is none) == @is_possible()

  died = try @died
  if @is_living { return :living_but_died }
  if (try @born).is_by(died) is :no { :died_before_birth } else { none }
}

pub spec fn has_three_parents(births: Births, child: PersonId) -> Bool {
  any a: PersonId {
    any b: PersonId {
      any c: PersonId {
        a != b
          and a != c
          and b != c
          and births.has(child, a)
          and births.has(child, b)
          and births.has(child, c)
      }
    }
  }
}

// Some people, each of whom is said to be a child of the next.
pub spec data Lineage { people: List<PersonId> }

pub spec fn is_recorded(births: Births, adoptions: Adoptions, line: Lineage) -> Bool {
  every i in 1..line.people.size {
    births.has(line.people[i - 1], line.people[i])
      or adoptions.has(line.people[i - 1], line.people[i])
  }
}

pub spec fn Lineage.leads(self, from: PersonId, to: PersonId) -> Bool {
  @people.size > 0 and @people[0] == from and @people[@people.size - 1] == to
}

pub spec fn Lineage.is_loop(self) -> Bool {
  @people.size > 1 and @people[0] == @people[@people.size - 1]
}

// Whether the first person is the second, or descends from them by recorded births and adoptions.
pub spec fn Chart.descends(self, person: PersonId, ancestor: PersonId) -> Bool {
  any line: Lineage {
    is_recorded(@births, @adoptions, line) and line.leads(person, ancestor)
  }
}

pub fn Chart.new() -> Chart { Chart {} }

pub fn Chart.name_of(self, person: PersonId) -> Str { @people.at(person).name }

pub fn Chart.is_living(self, person: PersonId) -> Bool { @people.at(person).is_living }

// Puts people in alphabetical order, ignoring case and accents.
pub fn Chart.by_name(self, people: [PersonId]) -> List<PersonId> {
  claim every person: PersonId { result.has(person) == people.has(person) }

  var keyed = people.map(person => (text_search.fold(@name_of(person)), person))
  keyed.sort_by(entry => entry.0[..])
  keyed.map(entry => entry.1)
}

// Each edit claims what it changes, and with these, that it leaves the rest alone.
pub spec fn Chart.differs_only_in_person(self, before: Chart, person: PersonId) -> Bool {
  identical(@births, before.births)
    and identical(@adoptions, before.adoptions)
    and every other: PersonId {
      other == person or @people.get(other) == before.people.get(other)
    }
}

pub spec fn Chart.differs_only_in_birth(
  self,
  before: Chart,
  child: PersonId,
  parent: PersonId,
) -> Bool {
  identical(@people, before.people)
    and identical(@adoptions, before.adoptions)
    and every a: PersonId {
      every b: PersonId {
        (a == child and b == parent) or @births.has(a, b) == before.births.has(a, b)
      }
    }
}

pub spec fn Chart.differs_only_in_adoption(
  self,
  before: Chart,
  child: PersonId,
  parent: PersonId,
) -> Bool {
  identical(@people, before.people) and identical(@births, before.births) and every a: PersonId {
    every b: PersonId {
      (a == child and b == parent) or @adoptions.get(a, b) == before.adoptions.get(a, b)
    }
  }
}

// Whether this person is gone, and everyone else is as before, with their links to each other.
pub spec fn Chart.lacks_only(self, before: Chart, person: PersonId) -> Bool {
  not @people.has(person) and every a: PersonId {
    a == person
      or (@people.get(a) == before.people.get(a) and every b: PersonId {
        b == person
          or (@births.has(a, b) == before.births.has(a, b)
            and @adoptions.get(a, b) == before.adoptions.get(a, b))
      })
  }
}

pub fn Chart.add(edit self, take person: Person) -> PersonId {
  require person.refusal() is none
  claim not (old @people).has(result) and @people.get(result) == old person
  claim @differs_only_in_person(old self, result)

  @people.add(person)
}

pub fn Chart.rename(edit self, person: PersonId, take name: Name) {
  claim @people.at(person) == Person { ..(old @people).at(person), name: old name }
  claim @differs_only_in_person(old self, person)

  @people.at(person).name = name
}

pub fn Chart.set_living(edit self, person: PersonId, is_living: Bool) {
  claim fails == (is_living and (old @people).at(person).died is not none)
  claim if succeeds {
    @people.at(person) == Person { ..(old @people).at(person), is_living }
  } else {
    identical(self, old self)
  }

  claim @differs_only_in_person(old self, person)

  if is_living and @people.at(person).died is not none { fail Refusal.living_but_died }
  @people.at(person).is_living = is_living
}

// A date of death marks the person as deceased, and clearing it leaves them so.
pub fn Chart.set_dates(edit self, person: PersonId, born: Date?, died: Date?) {
  claim fails == (born is some(birth) and died is some(death) and birth.is_by(death) is :no)
  claim if succeeds {
    was = (old @people).at(person)
    @people.at(person) == Person { ..was, born, died, is_living: was.is_living and died is none }
  } else {
    identical(self, old self)
  }

  claim @differs_only_in_person(old self, person)

  is_living = @is_living(person) and died is none
  dated = Person { ..@people.at(person), born, died, is_living }
  if dated.refusal() is some(refusal) { fail refusal }
  @people.at(person) = dated
}

// Removes a person, with their links to parents and to children.
pub fn Chart.remove(edit self, person: PersonId) {
  claim @lacks_only(old self, person)

  @births.remove_left(person)
  @births.remove_right(person)
  @adoptions.remove_left(person)
  @adoptions.remove_right(person)
  _ = @people.remove(person)
}

pub fn Chart.add_birth(edit self, child: PersonId, parent: PersonId) {
  require @people.has(child) and @people.has(parent)
  claim if succeeds { @births.has(child, parent) } else { identical(self, old self) }
  claim @differs_only_in_birth(old self, child, parent)

  // No birth is refused without cause.
  claim fails
    == ((old @births).has(child, parent)
      or (old @births).rights_of(child).size >= 2
      or (old self).descends(parent, child))

  if @births.has(child, parent) { fail Refusal.already_recorded }
  if @births.rights_of(child).size >= 2 { fail Refusal.third_parent }
  if @would_be_own_ancestor(child, parent) { fail Refusal.own_ancestor }
  spec before = self
  _ = @births.add(child, parent, Birth {})
  proof makes_no_loop(before, @births, @adoptions, child, parent)
}

// If this parent has already adopted the child in the other way, the adoption is converted.
pub fn Chart.add_adoption(edit self, child: PersonId, parent: PersonId, kind: Adoption) {
  require @people.has(child) and @people.has(parent)
  claim if succeeds { @adoptions.get(child, parent) == kind } else { identical(self, old self) }
  claim @differs_only_in_adoption(old self, child, parent)

  // No adoption is refused without cause.
  claim fails == ((old @adoptions).get(child, parent) == kind or (old self).descends(parent, child))

  if @adoptions.get(child, parent) == kind { fail Refusal.already_recorded }
  if @would_be_own_ancestor(child, parent) { fail Refusal.own_ancestor }
  spec before = self
  _ = @adoptions.remove(child, parent)
  _ = @adoptions.add(child, parent, kind)
  proof makes_no_loop(before, @births, @adoptions, child, parent)
}

pub fn Chart.remove_birth(edit self, child: PersonId, parent: PersonId) {
  claim not @births.has(child, parent) and @differs_only_in_birth(old self, child, parent)

  _ = @births.remove(child, parent)
}

pub fn Chart.remove_adoption(edit self, child: PersonId, parent: PersonId) {
  claim not @adoptions.has(child, parent) and @differs_only_in_adoption(old self, child, parent)

  _ = @adoptions.remove(child, parent)
}

// Returns everyone who has had a child with this person, in alphabetical order.
pub fn Chart.partners_of(self, person: PersonId) -> List<PersonId> {
  parents = @births.lefts_of(person).flat_map(child => @births.rights_of(child))
  @by_name(Set.of(parents).keys().filter(parent => parent != person))
}

// Unlike `parents_of` and `children_of`, these count a birth that's cut.
pub fn Chart.has_recorded_parents(self, child: PersonId) -> Bool {
  not (@births.rights_of(child).is_empty() and @adoptions.rights_of(child).is_empty())
}

pub fn Chart.has_recorded_children(self, parent: PersonId) -> Bool {
  not (@births.lefts_of(parent).is_empty() and @adoptions.lefts_of(parent).is_empty())
}

// Births that are cut count here, since removing the adoption would bring them back.
fn Chart.would_be_own_ancestor(self, child: PersonId, parent: PersonId) -> Bool {
  claim result == @descends(parent, child)

  var seen = Set.of([child]), waiting: List<PersonId> = [child]
  prove is_recorded(@births, @adoptions, Lineage { people: [child] })
  prove @descends(child, child)
  while waiting.pop() is some(person) {
    invariant seen.has(child)
    invariant every known in waiting { seen.has(known) and @descends(known, child) }
    invariant every known in seen {
      waiting.has(known) or (known != parent and @has_children_in(known, seen))
    }

    if person == parent { return true }
    spec earlier = seen
    children = @births.lefts_of(person) + @adoptions.lefts_of(person)
    for at, next in children {
      invariant every known in earlier { seen.has(known) }
      invariant every done in children[..at] { seen.has(done) }
      invariant every known in waiting { seen.has(known) and @descends(known, child) }
      invariant every known in seen {
        known == person
          or waiting.has(known)
          or (known != parent and @has_children_in(known, earlier))
      }

      proof child_descends(self, next, person, child)
      if seen.add(next) { waiting.push(next) }
    }
  }

  proof holds_descendants(self, seen, parent, child)
  false
}

// Whether a degree may be counted between this child and this parent. An adoption always ties them,
// and a birth does unless someone has fully adopted the child.
pub spec fn Chart.ties(self, child: PersonId, parent: PersonId) -> Bool {
  @adoptions.has(child, parent) or (@births.has(child, parent) and not @is_cut_off(child))
}

pub spec fn Chart.is_cut_off(self, child: PersonId) -> Bool {
  any adopter: PersonId { @adoptions.get(child, adopter) == :full }
}

pub fn Chart.is_fully_adopted(self, child: PersonId) -> Bool {
  claim result == @is_cut_off(child)

  @adoptions.rights_of(child).any(adopter => @adoptions.get(child, adopter) == :full)
}

// Returns the parents that a degree may be counted through.
pub fn Chart.parents_of(self, child: PersonId) -> List<PersonId> {
  claim every parent: PersonId { result.has(parent) == @ties(child, parent) }

  adopters = @adoptions.rights_of(child)
  if @is_fully_adopted(child) { return adopters }
  @births.rights_of(child).filter(parent => not @adoptions.has(child, parent)) + adopters
}

// Returns the children that a degree may be counted through.
pub fn Chart.children_of(self, parent: PersonId) -> List<PersonId> {
  claim every child: PersonId { result.has(child) == @ties(child, parent) }

  born = @births.lefts_of(parent).filter(child => {
    not @adoptions.has(child, parent) and not @is_fully_adopted(child)
  })

  born + @adoptions.lefts_of(parent)
}
