// Whether a relative was there to inherit on the day of a death. They have to pass two tests: that
// they outlived the deceased, and that they were born in time.
//
// The second test has two levels. `judge_own_birth` looks at one date, the person's own.
// `judge_with_ancestors` is the whole test, in which someone with no date goes by their ancestors'.
// It only specifies the answer, and `JudgedBirths` works it out.
part proofs/survival

import graph
import ./chart { Chart, Lineage, Person, PersonId }
import ./dates { Answer, Date }

// A child who was already conceived inherits.
pub const days_to_be_born = 300

pub type Standing = survived | in_doubt | out

// The two tests, for days that are known. The day of death of someone who is living means nothing.
pub spec fn outlives(relative: Person, died_on: Int, death_on: Int) -> Bool {
  relative.is_living or died_on > death_on
}

pub spec fn is_own_birth_in_time(relative: Person, born_on: Int, death_on: Int) -> Bool {
  relative.born is none or born_on - death_on <= 300
}

// Nobody is born before their birth parents, so someone with no date of birth goes by them, and so
// on up to the first date on each line. A birth that's cut counts, and an adoption doesn't.
pub spec fn goes_by(family: Chart, person: PersonId, ancestor: PersonId) -> Bool {
  any line: Lineage {
    is_undated_line(family, line) and line.leads(person, ancestor)
  }
}

// Whether each of these people but the last has no date of birth, and was born to the next.
pub spec fn is_undated_line(family: Chart, line: Lineage) -> Bool {
  every i in 1..line.people.size { is_undated_child(family, line.people[i - 1], line.people[i]) }
}

pub spec fn is_undated_child(family: Chart, child: PersonId, parent: PersonId) -> Bool {
  family.births.has(child, parent)
    and family.people.get(child) is some(found)
    and found.born is none
}

// An unknown date may be any day.
pub spec fn may_be(known: Date?, day: Int) -> Bool {
  if known is some(date) { date.allows(day) } else { true }
}

// The first test: they're living, or died on a later day.
pub fn outlived(relative: Person, death: Date) -> Answer {
  claim (result is :yes) == every day: Int {
    every death_on: Int {
      if may_be(relative.died, day) and death.allows(death_on) { outlives(relative, day, death_on) }
    }
  }

  claim (result is :no) == every day: Int {
    every death_on: Int {
      if may_be(relative.died, day) and death.allows(death_on) {
        not outlives(relative, day, death_on)
      }
    }
  }

  prove death.allows(death.last)
  prove if relative.died is some(date) {
    may_be(date, date.last)
  } else {
    may_be(relative.died, death.last)
      and may_be(relative.died, death.last + 1)
      and outlives(relative, death.last + 1, death.last)
      and outlives(relative, death.last, death.last) == relative.is_living
  }

  if relative.is_living { return :yes }
  died = relative.died else return :open
  match died.is_by(death) {
    :yes => :no
    :no => :yes
    :open => :open
  }
}

// What one person's own date says in the second test. An unknown birth has nothing against it.
pub fn judge_own_birth(relative: Person, death: Date) -> Answer {
  claim (result is :yes) == every day: Int {
    every death_on: Int {
      if may_be(relative.born, day) and death.allows(death_on) {
        is_own_birth_in_time(relative, day, death_on)
      }
    }
  }

  claim (result is :no) == every day: Int {
    every death_on: Int {
      if may_be(relative.born, day) and death.allows(death_on) {
        not is_own_birth_in_time(relative, day, death_on)
      }
    }
  }

  prove death.allows(death.last) and may_be(relative.born, relative.born?.last else 0)
  born = relative.born else return :yes
  born.is_by(death, days_after: days_to_be_born)
}

// Whether this person goes by a date of birth that gets this answer.
pub spec fn goes_by_birth_judged(
  family: Chart,
  person: PersonId,
  death: Date,
  answer: Answer,
) -> Bool {
  any ancestor: PersonId {
    goes_by(family, person, ancestor)
      and family.people.get(ancestor) is some(elder)
      and judge_own_birth(elder, death) == answer
  }
}

// The second test fails if it does for any date that this person goes by. Otherwise it's open if
// it's open for any.
pub spec fn judge_with_ancestors(family: Chart, person: PersonId, death: Date) -> Answer {
  if goes_by_birth_judged(family, person, death, :no) { return :no }
  if goes_by_birth_judged(family, person, death, :open) { :open } else { :yes }
}

// `judge_with_ancestors` for a whole chart at once, since many people may go by the same ancestors.
pub data JudgedBirths { death: Date, late: Set<PersonId>, unsure: Set<PersonId> }

pub fn JudgedBirths.new(family: Chart, death: Date) -> JudgedBirths {
  claim result.is_right_for(family, death)

  JudgedBirths { death, late: going_by(family, death, :no), unsure: going_by(family, death, :open) }
}

pub spec fn JudgedBirths.is_right_for(self, family: Chart, death: Date) -> Bool {
  @death == death and every person: PersonId {
    @answer(person) == judge_with_ancestors(family, person, death)
  }
}

pub fn JudgedBirths.answer(self, person: PersonId) -> Answer {
  if @late.has(person) { :no } else if @unsure.has(person) { :open } else { :yes }
}

// How this person fares in both tests.
pub fn JudgedBirths.standing_of(self, family: Chart, person: PersonId) -> Standing {
  require family.people.has(person)

  standing(family.people.at(person), @death, @answer(person))
}

// Whose date of birth makes someone fail the second test, or else leaves it open.
pub type Cause = own_birth | ancestors(List<PersonId>)

// Returns none for someone who passes the second test.
pub fn JudgedBirths.cause(self, family: Chart, person: PersonId) -> Cause? {
  answer = @answer(person)
  if answer is :yes { return none }
  if family.people.at(person).born is not none { return :own_birth }
  reached = graph.reachable([person], child => {
    if family.people.at(child).born is not none { return [] }
    family.births.rights_of(child).filter(parent => @answer(parent) == answer)
  })

  :ancestors(
    family.by_name(reached.keys().filter(elder => family.people.at(elder).born is not none))
  )
}

// Returns those whose own date of birth gets this answer, and everyone who goes by them.
fn going_by(family: Chart, death: Date, answer: Answer) -> Set<PersonId> {
  claim every person: PersonId {
    result.has(person) == goes_by_birth_judged(family, person, death, answer)
  }

  var waiting = family.people.ids()
    .filter(person => { judge_own_birth(family.people.at(person), death) == answer })

  var found = Set.of(waiting)
  proof go_by_themselves(family, found, death, answer)
  while waiting.pop() is some(parent) {
    invariant holds_own_births(family, found, death, answer)
    invariant every known in waiting { found.has(known) }
    invariant every known in found {
      family.people.has(known) and goes_by_birth_judged(family, known, death, answer)
    }

    invariant every known in found { waiting.has(known) or holds_undated(family, found, known) }
    decreases 2 * (family.people.size() - found.size) + waiting.size

    proof is_no_larger(family, found)
    children = undated_children(family, parent)
    prove every child in children { goes_by_birth_judged(family, child, death, answer) } by {
      child_goes_by(family, child, parent, death, answer)
    }

    add_new(edit found, edit waiting, children)
    proof is_no_larger(family, found)
  }

  prove every person: PersonId {
    if goes_by_birth_judged(family, person, death, answer) { found.has(person) }
  } by {
    holds_followers(family, found, person, death, answer)
  }

  found
}

fn undated_children(family: Chart, parent: PersonId) -> List<PersonId> {
  claim every child: PersonId { result.has(child) == is_undated_child(family, child, parent) }

  family.births.lefts_of(parent).filter(child => family.people.at(child).born is none)
}

fn add_new(edit found: Set<PersonId>, edit waiting: List<PersonId>, people: [PersonId]) {
  claim every person: PersonId {
    found.has(person) == ((old found).has(person) or people.has(person))
  }

  claim every person: PersonId {
    waiting.has(person)
      == ((old waiting).has(person) or (people.has(person) and not (old found).has(person)))
  }

  claim found.size >= old found.size
    and waiting.size - old waiting.size == found.size - old found.size

  for person in people {
    if found.add(person) { waiting.push(person) }
  }
}

// Takes the answer to the second test.
pub fn standing(relative: Person, death: Date, birth: Answer) -> Standing {
  claim {
    answers = [outlived(relative, death), birth]
    (result is :out) == answers.has(:no) and (result is :survived) == (answers == [:yes, :yes])
  }

  match (outlived(relative, death), birth) {
    (:no, _) | (_, :no) => :out
    (:yes, :yes) => :survived
    else => :in_doubt
  }
}
