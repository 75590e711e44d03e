// Why the search down from each date of birth finds exactly those who go by it, and ends.
part of survival

spec fn holds_own_births(
  family: Chart,
  people: Set<PersonId>,
  death: Date,
  answer: Answer,
) -> Bool {
  every person: PersonId {
    if family.people.get(person) is some(elder) and judge_own_birth(elder, death) == answer {
      people.has(person)
    }
  }
}

spec fn holds_undated(family: Chart, people: Set<PersonId>, parent: PersonId) -> Bool {
  every child: PersonId {
    if is_undated_child(family, child, parent) { people.has(child) }
  }
}

proof fn go_by_themselves(family: Chart, people: Set<PersonId>, death: Date, answer: Answer) {
  require every person in people {
    family.people.get(person) is some(elder) and judge_own_birth(elder, death) == answer
  }

  claim every person in people { goes_by_birth_judged(family, person, death, answer) } by {
    prove is_undated_line(family, Lineage { people: [person] })
  }
}

proof fn child_goes_by(
  family: Chart,
  child: PersonId,
  parent: PersonId,
  death: Date,
  answer: Answer,
) {
  require is_undated_child(family, child, parent)
    and goes_by_birth_judged(family, parent, death, answer)
  claim goes_by_birth_judged(family, child, death, answer)

  prove every ancestor: PersonId {
    if goes_by(family, parent, ancestor) { goes_by(family, child, ancestor) }
  } by {
    prove every line: Lineage {
      if is_undated_line(family, line) and line.leads(parent, ancestor) {
        goes_by(family, child, ancestor)
      }
    } by {
      longer = Lineage { people: [child] + line.people }
      prove is_undated_line(family, longer) and longer.leads(child, ancestor)
    }
  }
}

// A set that holds the undated children of each of its members holds all who go by a member.
proof fn holds_followers(
  family: Chart,
  people: Set<PersonId>,
  person: PersonId,
  death: Date,
  answer: Answer,
) {
  require holds_own_births(family, people, death, answer)
  require every member in people { holds_undated(family, people, member) }
  claim if goes_by_birth_judged(family, person, death, answer) { people.has(person) }

  prove every ancestor: PersonId {
    if people.has(ancestor) and goes_by(family, person, ancestor) { people.has(person) }
  } by {
    prove every line: Lineage {
      if is_undated_line(family, line) and line.leads(person, ancestor) { people.has(person) }
    } by {
      holds_line(family, people, line, 0)
    }
  }
}

proof fn holds_line(family: Chart, people: Set<PersonId>, line: Lineage, at: Int) {
  require every member in people { holds_undated(family, people, member) }
  require is_undated_line(family, line)
  require 0 <= at < line.people.size and people.has(line.people[line.people.size - 1])
  claim people.has(line.people[at])
  decreases line.people.size - at

  if at + 1 < line.people.size { holds_line(family, people, line, at + 1) }
}

proof fn is_no_larger(family: Chart, people: Set<PersonId>) {
  require every person in people { family.people.has(person) }
  claim people.size <= family.people.size()

  pigeonhole(people.keys(), person => person, family.people.ids())
}
