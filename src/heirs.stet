// Who the nearest collateral heirs of a deceased person are.
import ./chart { Chart, PersonId }
import ./kinship { Paths }

pub data Succession {
  deceased: PersonId,
  paths: Paths,
  heirs: List<PersonId>,
  // The living ancestors and descendants, nearest first. They aren't collateral, so they aren't
  // heirs here, but a clerk has to know of them.
  direct_line: List<PersonId>,
}

// Whether the paths are the nearest on this chart, the heirs are exactly the living collateral
// relatives at the lowest degree, and the direct line is the living whose nearest path is direct.
pub spec fn Succession.is_right_for(self, family: Chart) -> Bool {
  kinship.are_nearest(family, @deceased, @paths)
    and (every person: PersonId { @heirs.has(person) == is_heir(family, @paths, person) })
    and (every person: PersonId {
      @direct_line.has(person) == is_living_in_direct_line(family, @paths, person)
    })
}

pub spec fn is_heir(family: Chart, paths: Paths, person: PersonId) -> Bool {
  is_living_collateral(family, paths, person) and every other: PersonId {
    if is_living_collateral(family, paths, other) {
      paths[person].degree() <= paths[other].degree()
    }
  }
}

pub spec fn is_living_collateral(family: Chart, paths: Paths, person: PersonId) -> Bool {
  family.people.get(person) is some(found)
    and found.is_living
    and paths.get(person) is some(path)
    and path.line != :direct
}

pub spec fn is_living_in_direct_line(family: Chart, paths: Paths, person: PersonId) -> Bool {
  family.people.get(person) is some(found)
    and found.is_living
    and paths.get(person) is some(path)
    and path.line == :direct
}

pub fn succession(family: Chart, deceased: PersonId) -> Succession {
  proved require family.people.has(deceased)
  claim result.deceased == deceased and result.is_right_for(family)
  claim terminates
  claim never panics

  paths = kinship.nearest_paths(family, deceased)
  heirs = family.by_name(nearest_of(paths, living_collaterals(family, paths)))
  direct_line =
    paths.keys().filter(person => paths[person].line == :direct and family.is_living(person))

  Succession {
    deceased,
    paths,
    heirs,
    direct_line: family.by_name(direct_line).sorted_by(person => paths[person].degree()),
  }
}

// A living brother or sister is never passed over, unless an adoption has also put them in the
// direct line.
pub proof fn siblings_inherit(
  family: Chart,
  found: Succession,
  parent: PersonId,
  sibling: PersonId,
) {
  require found.is_right_for(family)
  require family.ties(found.deceased, parent) and family.ties(sibling, parent)
  require family.people.get(sibling) is some(person) and person.is_living
  claim found.heirs.has(sibling)
    or (found.paths.get(sibling) is some(path) and path.line == :direct)

  line = kinship.blood_of(family, found.deceased, sibling, parent)
  over_parent = kinship.Path { people: [found.deceased, parent, sibling], top: 1, line }
  prove kinship.connects(family, over_parent, found.deceased, sibling)
}

// Nobody inherits from themselves, or from their own parent or child as if they were collateral.
pub proof fn close_family_is_no_heir(family: Chart, found: Succession, person: PersonId) {
  require found.is_right_for(family)
  require person == found.deceased
    or family.ties(found.deceased, person)
    or family.ties(person, found.deceased)
  claim not found.heirs.has(person)

  path = if person == found.deceased {
    kinship.Path { people: [person], top: 0, line: :direct }
  } else {
    top = if family.ties(found.deceased, person) { 1 } else { 0 }
    kinship.Path { people: [found.deceased, person], top, line: :direct }
  }

  prove kinship.connects(family, path, found.deceased, person)
}

fn living_collaterals(family: Chart, paths: Paths) -> List<PersonId> {
  claim every person: PersonId {
    result.has(person) == is_living_collateral(family, paths, person)
  }

  paths.keys().filter(person => paths[person].line != :direct and family.is_living(person))
}

fn nearest_of(paths: Paths, relatives: [PersonId]) -> List<PersonId> {
  proved require every person in relatives { paths.has(person) }
  claim every person: PersonId {
    result.has(person)
      == (relatives.has(person)
        and every other in relatives { paths[person].degree() <= paths[other].degree() })
  }

  nearest = relatives.min_by(person => paths[person].degree()) else return []
  relatives.filter(person => paths[person].degree() == paths[nearest].degree())
}
