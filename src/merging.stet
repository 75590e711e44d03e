// Makes one person of two entries on a chart.
part of chart

// Gives the entry that's kept all the links and dates of the duplicate, and removes the duplicate.
pub fn Chart.merge(edit self, kept: PersonId, duplicate: PersonId) {
  require @people.has(kept) and @people.has(duplicate) and kept != duplicate

  if @disagreement(kept, duplicate) is some(refusal) { fail refusal }

  // Entries that agree may still add up to someone who can't be on a chart.
  person = @people.at(kept).merged_with(@people.at(duplicate))
  if person.refusal() is some(refusal) { fail refusal }
  if @would_be_own_ancestor(kept, duplicate) or @would_be_own_ancestor(duplicate, kept) {
    fail Refusal.own_ancestor
  }

  move_links(edit @births, duplicate, kept)
  move_links(edit @adoptions, duplicate, kept)
  @people.at(kept) = person
  _ = @people.remove(duplicate)
}

// Returns what a merge of these two would have to guess, if anything.
fn Chart.disagreement(self, a: PersonId, b: PersonId) -> Refusal? {
  more_parents = @births.rights_of(b).filter(parent => not @births.has(a, parent))
  if @births.rights_of(a).size + more_parents.size > 2 { return :different_parents }
  if conflict(@people.at(a).born, @people.at(b).born) { return :different_births }
  if conflict(@people.at(a).died, @people.at(b).died) { return :different_deaths }
  if @adoptions.rights_of(b)
      .any(parent => conflict(@adoptions.get(a, parent), @adoptions.get(b, parent))) {
    return :adopted_both_ways
  }

  if @adoptions.lefts_of(b)
      .any(child => conflict(@adoptions.get(child, a), @adoptions.get(child, b))) {
    return :adopts_both_ways
  }

  none
}

// Two dates are only equal if they're typed the same.
fn conflict<T: Equal>(a: T?, b: T?) -> Bool { a is not none and b is not none and a != b }

fn Person.merged_with(self, duplicate: Person) -> Person {
  Person {
    name: @name,
    is_living: @is_living and duplicate.is_living,
    born: @born else duplicate.born,
    died: @died else duplicate.died,
  }
}

// A link that both have is kept once, since `add` leaves an existing one alone.
fn move_links<V: Copy>(edit links: ManyToMany<Person, Person, V>, from: PersonId, to: PersonId) {
  for parent in links.rights_of(from) { _ = links.add(to, parent, links.at(from, parent)) }
  for child in links.lefts_of(from) { _ = links.add(child, to, links.at(child, from)) }
  links.remove_left(from)
  links.remove_right(from)
}
