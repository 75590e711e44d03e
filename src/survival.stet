// Whether a relative was there to inherit on the day of a death.
import ./chart { Chart, Lineage, Person, PersonId }
import ./dates { Answer, Date }

// A child who was already conceived inherits.
pub const days_to_be_born = 300

pub type Standing = survived | in_doubt | out

// The two tests, for days that are known. The day of death of someone who is living means nothing.
pub spec fn outlives(relative: Person, died_on: Int, death_on: Int) -> Bool {
  relative.is_living or died_on > death_on
}

pub spec fn is_born_in_time(relative: Person, born_on: Int, death_on: Int) -> Bool {
  relative.born is none or born_on - death_on <= 300
}

// Nobody is born before their birth parents, so someone with no date of birth goes by them, and so
// on up to the first date on each line. A birth that's cut counts, and an adoption doesn't.
pub spec fn goes_by(family: Chart, person: PersonId, ancestor: PersonId) -> Bool {
  any line: Lineage { is_undated(family, line) and line.leads(person, ancestor) }
}

// Whether each of these people but the last has no date of birth, and was born to the next.
pub spec fn is_undated(family: Chart, line: Lineage) -> Bool {
  every i in 1..line.people.size { is_undated_child(family, line.people[i - 1], line.people[i]) }
}

pub spec fn is_undated_child(family: Chart, child: PersonId, parent: PersonId) -> Bool {
  family.births.has(child, parent) and family.people.get(child) is some(found) and found.born is none
}

// An unknown date may be any day.
pub spec fn may_be(known: Date?, day: Int) -> Bool {
  if known is some(date) { date.allows(day) } else { true }
}

// The first test: they're living, or died on a later day.
pub fn outlived(relative: Person, death: Date) -> Answer {
  claim (result is :yes) == every day: Int {
    every death_on: Int {
      if may_be(relative.died, day) and death.allows(death_on) { outlives(relative, day, death_on) }
    }
  }

  claim (result is :no) == every day: Int {
    every death_on: Int {
      if may_be(relative.died, day) and death.allows(death_on) {
        not outlives(relative, day, death_on)
      }
    }
  }

  prove death.allows(death.last)
  prove if relative.died is some(date) {
    may_be(date, date.last)
  } else {
    may_be(relative.died, death.last)
      and may_be(relative.died, death.last + 1)
      and outlives(relative, death.last + 1, death.last)
      and outlives(relative, death.last, death.last) == relative.is_living
  }

  if relative.is_living { return :yes }
  died = relative.died else return :open
  match died.is_by(death) {
    :yes => :no
    :no => :yes
    :open => :open
  }
}

// The second test, which an unknown birth passes.
pub fn born_in_time(relative: Person, death: Date) -> Answer {
  claim (result is :yes) == every day: Int {
    every death_on: Int {
      if may_be(relative.born, day) and death.allows(death_on) {
        is_born_in_time(relative, day, death_on)
      }
    }
  }

  claim (result is :no) == every day: Int {
    every death_on: Int {
      if may_be(relative.born, day) and death.allows(death_on) {
        not is_born_in_time(relative, day, death_on)
      }
    }
  }

  prove death.allows(death.last) and may_be(relative.born, relative.born?.last else 0)
  born = relative.born else return :yes
  born.is_by(death, days_after: days_to_be_born)
}

// With no date of death, the living count as survivors, and nobody is in doubt.
pub fn standing(relative: Person, death: Date?) -> Standing {
  claim if death is some(date) {
    answers = [outlived(relative, date), born_in_time(relative, date)]
    (result is :out) == answers.has(:no) and (result is :survived) == (answers == [:yes, :yes])
  } else {
    result == if relative.is_living { :survived } else { :out }
  }

  date = death else return if relative.is_living { :survived } else { :out }
  match (outlived(relative, date), born_in_time(relative, date)) {
    (:no, _) | (_, :no) => :out
    (:yes, :yes) => :survived
    else => :in_doubt
  }
}
