// Why the search in kinship.stet misses no path. Once every path has been passed on, any other path
// can be followed a step at a time, and the search has reached each person on it at least as soon.
part of kinship

// Whether this is a path from `from` that can be continued in this direction.
spec fn can_continue(family: Chart, from: PersonId, path: Path, direction: Direction) -> Bool {
  connects(family, path, from, path.relative()) and match direction {
    :up => path.top == path.degree()
    :down => path.top == 0 or path.top < path.degree()
  }
}

spec fn can_all_continue(
  family: Chart,
  from: PersonId,
  paths: Paths,
  direction: Direction,
) -> Bool {
  every to, path in paths {
    path.relative() == to and can_continue(family, from, path, direction)
  }
}

spec fn is_step(family: Chart, person: PersonId, next: PersonId, direction: Direction) -> Bool {
  match direction {
    :up => family.ties(person, next)
    :down => family.ties(next, person)
  }
}

spec fn includes(paths: [Path], person: PersonId, degree: Int, line: Line) -> Bool {
  any path in paths {
    path.relative() == person and path.degree() == degree and path.line == line
  }
}

spec fn includes_turns_over(family: Chart, paths: [Path], path: Path, parent: PersonId) -> Bool {
  every sibling: PersonId {
    if family.ties(sibling, parent) {
      includes(
        paths,
        sibling,
        path.degree() + 2,
        blood_of(family, path.relative(), sibling, parent),
      )
    }
  }
}

spec fn includes_turns(family: Chart, paths: [Path], path: Path) -> Bool {
  every parent: PersonId {
    if family.ties(path.relative(), parent) { includes_turns_over(family, paths, path, parent) }
  }
}

spec fn covers(paths: Paths, offers: [Path]) -> Bool {
  every path in offers { reaches(paths, path.relative(), path.degree(), path.line) }
}

spec fn improves_on(paths: Paths, earlier: Paths) -> Bool {
  every to, path in earlier { reaches(paths, to, path.degree(), path.line) }
}

spec fn is_passed_on(
  family: Chart,
  paths: Paths,
  person: PersonId,
  path: Path,
  direction: Direction,
) -> Bool {
  every next: PersonId {
    if is_step(family, person, next, direction) {
      reaches(paths, next, path.degree() + 1, path.line)
    }
  }
}

spec fn is_complete(family: Chart, paths: Paths, direction: Direction) -> Bool {
  every to, path in paths { is_passed_on(family, paths, to, path, direction) }
}

spec fn has_every_turn(family: Chart, ancestors: Paths, others: Paths) -> Bool {
  every person, path in ancestors {
    every parent: PersonId {
      every sibling: PersonId {
        if family.ties(person, parent) and family.ties(sibling, parent) {
          reaches(others, sibling, path.degree() + 2, blood_of(family, person, sibling, parent))
        }
      }
    }
  }
}

// A complete search follows any run of steps, from `first` to `last`.
proof fn follows(
  family: Chart,
  paths: Paths,
  direction: Direction,
  people: [PersonId],
  first: Size,
  last: Size,
  line: Line,
) {
  require first <= last < people.size
  require is_complete(family, paths, direction) and reaches(paths, people[first], first, line)
  require every i in first..last { is_step(family, people[i], people[i + 1], direction) }
  claim reaches(paths, people[last], last, line)
  decreases last

  if last > first {
    follows(family, paths, direction, people, first, last - 1, line)
  }
}

proof fn no_path_is_missed(
  family: Chart,
  from: PersonId,
  ancestors: Paths,
  others: Paths,
  path: Path,
) {
  require is_complete(family, ancestors, :up) and reaches(ancestors, from, 0, :direct)
  require is_complete(family, others, :down) and reaches(others, from, 0, :direct)
  require has_every_turn(family, ancestors, others)
  require connects(family, path, from, path.relative())
  claim reaches(ancestors, path.relative(), path.degree(), path.line)
    or reaches(others, path.relative(), path.degree(), path.line)

  if path.top == path.degree() {
    follows(family, ancestors, :up, path.people, 0, path.top, :direct)
  } else if path.top == 0 {
    follows(family, others, :down, path.people, 0, path.degree(), :direct)
  } else {
    follows(family, ancestors, :up, path.people, 0, path.top - 1, :direct)
    prove family.ties(path.people[path.top - 1], path.people[path.top])
    prove family.ties(path.people[path.top + 1], path.people[path.top])
    prove reaches(others, path.people[path.top + 1], path.top + 1, path.line)
    follows(family, others, :down, path.people, path.top + 1, path.degree(), path.line)
  }
}

// A path can be walked backward.
proof fn reaches_back(family: Chart, path: Path, from: PersonId, to: PersonId, back: Paths) {
  require connects(family, path, from, to) and are_nearest(family, to, back)
  claim reaches(back, from, path.degree(), path.line)

  reversed = Path { people: path.people.reversed(), top: path.degree() - path.top, line: path.line }
  prove line_of(family, reversed) == line_of(family, path)
}

// Why the search ends. There's at most one path for each person, and a path is only ever replaced
// by a nearer one, which lowers this total.
spec fn total_distance(paths: Paths) -> Int {
  claim result >= 0

  paths.values().sum(path => 3 * path.people.size + Int(path.line))
}

proof fn has_a_path_each(family: Chart, from: PersonId, paths: Paths, direction: Direction) {
  require can_all_continue(family, from, paths, direction)
  claim paths.size <= family.people.size() + 1

  everyone = family.people.ids() + [from]

  pigeonhole(paths.keys(), person => person, everyone)
}
