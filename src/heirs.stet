// Who the nearest collateral heirs of a deceased person are.
import ./chart { Chart, PersonId }
import ./kinship { Paths }
import ./survival { JudgedBirths, Standing }

pub data Succession {
  deceased: PersonId,
  paths: Paths,
  // This is none if the deceased has no date of death, since no birth then matters.
  judged_births: JudgedBirths?,
  heirs: List<PersonId>,
  // The collaterals who would be heirs if they turned out to have survived, nearest first.
  to_check: List<PersonId>,
  // The ancestors and descendants who survived, and those in doubt, nearest first. They aren't
  // collateral, so they aren't heirs here, but a clerk has to know of them.
  direct_line: List<PersonId>,
  direct_in_doubt: List<PersonId>,
}

pub fn Succession.is_provisional(self) -> Bool { not @to_check.is_empty() }

// Whether the paths are the nearest on this chart, and each list has exactly those that it should.
pub spec fn Succession.is_right_for(self, family: Chart) -> Bool {
  kinship.are_nearest(family, @deceased, @paths)
    and are_judged(family, @deceased, @judged_births)
    and (every person: PersonId {
      @heirs.has(person) == is_near_enough(family, @deceased, @paths, person, :survived)
    })
    and (every person: PersonId {
      @to_check.has(person) == is_near_enough(family, @deceased, @paths, person, :in_doubt)
    })
    and (every person: PersonId {
      @direct_line.has(person)
        == (is_direct(@paths, person) and stands(family, @deceased, person, :survived))
    })
    and (every person: PersonId {
      @direct_in_doubt.has(person)
        == (is_direct(@paths, person) and stands(family, @deceased, person, :in_doubt))
    })
}

// Whether the births are judged against this person's date of death, if and only if there is one.
pub spec fn are_judged(family: Chart, deceased: PersonId, births: JudgedBirths?) -> Bool {
  death = family.people.get(deceased)?.died else return births is none
  births is some(judged) and judged.is_right_for(family, death)
}

// Whether this is a collateral of this standing, and no collateral who survived is nearer.
pub spec fn is_near_enough(
  family: Chart,
  deceased: PersonId,
  paths: Paths,
  person: PersonId,
  standing: Standing,
) -> Bool {
  is_collateral(paths, person)
    and stands(family, deceased, person, standing)
    and every other: PersonId {
      if is_collateral(paths, other) and stands(family, deceased, other, :survived) {
        paths[person].degree() <= paths[other].degree()
      }
    }
}

pub spec fn is_collateral(paths: Paths, person: PersonId) -> Bool {
  paths.get(person) is some(path) and path.line != :direct
}

pub spec fn is_direct(paths: Paths, person: PersonId) -> Bool {
  paths.get(person) is some(path) and path.line == :direct
}

// The deceased has no standing, though a loose date would leave it open if they outlived
// themselves. With no date of death, the living count as survivors, and nobody is in doubt.
pub spec fn stands(
  family: Chart,
  deceased: PersonId,
  person: PersonId,
  standing: Standing,
) -> Bool {
  person != deceased
    and family.people.get(deceased) is some(dead)
    and family.people.get(person) is some(relative)
    and standing
      == if dead.died is some(death) {
        survival.standing(relative, death, survival.judge_with_ancestors(family, person, death))
      } else if relative.is_living {
        :survived
      } else {
        :out
      }
}

pub fn succession(family: Chart, deceased: PersonId) -> Succession {
  proved require family.people.has(deceased)
  claim result.deceased == deceased and result.is_right_for(family)
  claim terminates
  claim never panics

  paths = kinship.nearest_paths(family, deceased)
  judged_births = family.people.at(deceased).died.map(death => JudgedBirths.new(family, death))
  survivors = relatives(family, deceased, paths, judged_births, :survived)
  in_doubt = relatives(family, deceased, paths, judged_births, :in_doubt)
  prove every person in survivors { paths.has(person) and family.people.has(person) }
  rivals = collaterals(paths, survivors)
  Succession {
    deceased,
    heirs: in_order(family, paths, as_near_as(paths, rivals, rivals)),
    to_check: in_order(family, paths, as_near_as(paths, collaterals(paths, in_doubt), rivals)),
    direct_line: in_order(family, paths, survivors.filter(person => paths[person].line == :direct)),
    direct_in_doubt: in_order(
      family,
      paths,
      in_doubt.filter(person => paths[person].line == :direct),
    ),
    paths,
    judged_births,
  }
}

// The days on which everyone was really born, and really died.
pub spec data Days { born: Map<PersonId, Int>, died: Map<PersonId, Int> }

// Whether the chart's dates could stand for these days.
pub spec fn Days.fit(self, family: Chart) -> Bool {
  every id: PersonId {
    if family.people.get(id) is some(person) {
      @born.get(id) is some(born_on)
        and survival.may_be(person.born, born_on)
        and @died.get(id) is some(died_on)
        and survival.may_be(person.died, died_on)
    }
  }
}

// Whether this is a collateral who passes both tests on these days.
pub spec fn Days.favor(self, family: Chart, found: Succession, person: PersonId) -> Bool {
  is_collateral(found.paths, person)
    and family.people.get(person) is some(relative)
    and @died.get(found.deceased) is some(death_on)
    and @died.get(person) is some(died_on)
    and survival.outlives(relative, died_on, death_on)
    and every ancestor: PersonId {
      if survival.goes_by(family, person, ancestor)
          and family.people.get(ancestor) is some(elder)
          and @born.get(ancestor) is some(born_on) {
        survival.is_own_birth_in_time(elder, born_on, death_on)
      }
    }
}

pub spec fn Days.make_heir(self, family: Chart, found: Succession, person: PersonId) -> Bool {
  @favor(family, found, person) and every other: PersonId {
    if @favor(family, found, other) { found.paths[person].degree() <= found.paths[other].degree() }
  }
}

// Whichever days the dates stand for, anyone who would then be an heir is listed. With nobody to
// check, the heirs are certain.
pub proof fn no_true_heir_is_missed(
  family: Chart,
  found: Succession,
  days: Days,
  person: PersonId,
) {
  require found.is_right_for(family) and days.fit(family)
  require family.people.get(found.deceased) is some(dead) and dead.died is not none
  claim if days.make_heir(family, found, person) {
    found.heirs.has(person) or found.to_check.has(person)
  }

  claim if found.to_check.is_empty() {
    found.heirs.has(person) == days.make_heir(family, found, person)
  }

  // On any such days, the survivors pass both tests, and those who are out don't.
  prove every other: PersonId {
    if is_collateral(found.paths, other) and stands(family, found.deceased, other, :survived) {
      days.favor(family, found, other)
    }
  }

  prove every other: PersonId {
    if days.favor(family, found, other) {
      stands(family, found.deceased, other, :survived)
        or stands(family, found.deceased, other, :in_doubt)
    }
  }
}

// A brother or sister who survived is never passed over, unless an adoption has also put them in
// the direct line.
pub proof fn siblings_inherit(
  family: Chart,
  found: Succession,
  parent: PersonId,
  sibling: PersonId,
) {
  require found.is_right_for(family)
  require family.ties(found.deceased, parent) and family.ties(sibling, parent)
  require stands(family, found.deceased, sibling, :survived)
  claim found.heirs.has(sibling)
    or (found.paths.get(sibling) is some(path) and path.line == :direct)

  line = kinship.blood_of(family, found.deceased, sibling, parent)
  over_parent = kinship.Path { people: [found.deceased, parent, sibling], top: 1, line }
  prove kinship.connects(family, over_parent, found.deceased, sibling)
}

// Nobody inherits from themselves, or from their own parent or child as if they were collateral.
pub proof fn close_family_is_no_heir(family: Chart, found: Succession, person: PersonId) {
  require found.is_right_for(family)
  require person == found.deceased
    or family.ties(found.deceased, person)
    or family.ties(person, found.deceased)
  claim not found.heirs.has(person) and not found.to_check.has(person)

  path = if person == found.deceased {
    kinship.Path { people: [person], top: 0, line: :direct }
  } else {
    top = if family.ties(found.deceased, person) { 1 } else { 0 }
    kinship.Path { people: [found.deceased, person], top, line: :direct }
  }

  prove kinship.connects(family, path, found.deceased, person)
}

fn relatives(
  family: Chart,
  deceased: PersonId,
  paths: Paths,
  judged_births: JudgedBirths?,
  standing: Standing,
) -> List<PersonId> {
  proved require family.people.has(deceased) and are_judged(family, deceased, judged_births)
  claim every person: PersonId {
    result.has(person) == (paths.has(person) and stands(family, deceased, person, standing))
  }

  paths.keys()
    .filter(person => person != deceased and standing_of(family, judged_births, person) == standing)
}

fn standing_of(family: Chart, judged_births: JudgedBirths?, person: PersonId) -> Standing {
  require family.people.has(person)

  if judged_births is some(judged) { return judged.standing_of(family, person) }
  if family.is_living(person) { :survived } else { :out }
}

fn collaterals(paths: Paths, people: [PersonId]) -> List<PersonId> {
  proved require every person in people { paths.has(person) }
  claim every person: PersonId {
    result.has(person) == (people.has(person) and is_collateral(paths, person))
  }

  people.filter(person => paths[person].line != :direct)
}

// Returns those of the people whose degree is no higher than any rival's.
fn as_near_as(paths: Paths, people: [PersonId], rivals: [PersonId]) -> List<PersonId> {
  proved require every person in people { paths.has(person) }
  proved require every rival in rivals { paths.has(rival) }
  claim every person: PersonId {
    result.has(person)
      == (people.has(person)
        and every rival in rivals { paths[person].degree() <= paths[rival].degree() })
  }

  nearest = rivals.min_by(rival => paths[rival].degree()) else return people
  people.filter(person => paths[person].degree() <= paths[nearest].degree())
}

// Puts people nearest first, and then in alphabetical order.
fn in_order(family: Chart, paths: Paths, people: [PersonId]) -> List<PersonId> {
  claim every person: PersonId { result.has(person) == people.has(person) }

  family.by_name(people).sorted_by(person => paths[person].degree())
}
