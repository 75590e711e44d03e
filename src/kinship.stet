// Degrees of kinship: the shortest path from one person to each relative, and its blood.
import ./chart { Chart, PersonId }

// A path is direct if one end descends from the other, and otherwise it's collateral, of whole or
// half blood. Between paths of the same degree, the earlier case is preferred.
pub type Line = direct | whole_blood | half_blood

// The people from one person up to a common ancestor, who is at `top`, and then down to a relative.
pub data Path { people: List<PersonId>, top: Size, line: Line } where top < people.size

pub fn Path.degree(self) -> Size { @people.size - 1 }

pub fn Path.relative(self) -> PersonId { @people[@degree()] }

pub fn Path.common_ancestor(self) -> PersonId { @people[@top] }

// Whether the path leads from one person to the other, each of its steps is a generation that may
// be counted, and its line is marked rightly.
pub spec fn connects(family: Chart, path: Path, from: PersonId, to: PersonId) -> Bool {
  people = path.people
  people[0] == from
    and people[people.size - 1] == to
    and (every i in 0..path.top { family.ties(people[i], people[i + 1]) })
    and (every i in path.top + 1..people.size { family.ties(people[i], people[i - 1]) })
    and path.line == line_of(family, path)
}

// The two branches of a collateral path begin with two children of the common ancestor. It's of
// half blood exactly when those two share no other parent.
pub spec fn line_of(family: Chart, path: Path) -> Line {
  (people, top) = (path.people, path.top)
  if top == 0 or top == people.size - 1 { return :direct }
  blood_of(family, people[top - 1], people[top + 1], people[top])
}

pub spec fn blood_of(family: Chart, a: PersonId, b: PersonId, parent: PersonId) -> Line {
  share_another = any other: PersonId {
    other != parent and family.ties(a, other) and family.ties(b, other)
  }

  if share_another { :whole_blood } else { :half_blood }
}

pub fn Path.is_as_near_as(self, other: Path) -> Bool {
  @degree() < other.degree() or (@degree() == other.degree() and Int(@line) <= Int(other.line))
}

// For each relative, the nearest path that has been found.
pub type Paths = Map<PersonId, Path>

// Returns the nearest path from this person to each of their relatives, and to themselves.
pub fn nearest_paths(family: Chart, from: PersonId) -> Paths {
  // No path goes through a birth family that's cut, or has the wrong blood.
  claim every to, path in result { connects(family, path, from, to) }

  ancestors = spread(family, from, [], :up)
  var nearest = spread(family, from, turns(family, from, ancestors), :down)
  for _, path in ancestors {
    invariant every to, known in nearest { connects(family, known, from, to) }

    _ = offer(edit nearest, path)
  }

  nearest
}

type Direction = up | down

// Whether this is a path from `from` that can be continued in this direction.
spec fn can_continue(family: Chart, from: PersonId, path: Path, direction: Direction) -> Bool {
  connects(family, path, from, path.relative()) and match direction {
    :up => path.top == path.degree()
    :down => path.top == 0 or path.top < path.degree()
  }
}

spec fn can_all_continue(
  family: Chart,
  from: PersonId,
  paths: Paths,
  direction: Direction,
) -> Bool {
  every to, path in paths {
    path.relative() == to and can_continue(family, from, path, direction)
  }
}

// Keeps the path if it's the nearest so far to its relative, and returns whether it was kept.
fn offer(edit paths: Paths, path: Path) -> Bool {
  relative = path.relative()
  if paths.get(relative) is some(known) and known.is_as_near_as(path) { return false }
  paths[relative] = path
  true
}

// Goes in one direction, from `from` and from the end of each of `starts`, to everyone that can be
// reached. Whenever a person's path improves, they wait their turn to pass it on.
fn spread(family: Chart, from: PersonId, starts: [Path], direction: Direction) -> Paths {
  proved require every path in starts { can_continue(family, from, path, direction) }
  claim can_all_continue(family, from, result, direction)

  var paths = Paths(), waiting = Deque<PersonId>()
  paths[from] = Path { people: [from], top: 0, line: :direct }
  waiting.push_back(from)
  for path in starts {
    invariant can_all_continue(family, from, paths, direction)

    if offer(edit paths, path) { waiting.push_back(path.relative()) }
  }

  while waiting.pop_front() is some(person) {
    invariant can_all_continue(family, from, paths, direction)

    for path in longer_paths(family, from, paths[person], direction) {
      invariant can_all_continue(family, from, paths, direction)

      if offer(edit paths, path) { waiting.push_back(path.relative()) }
    }
  }

  paths
}

fn longer_paths(family: Chart, from: PersonId, path: Path, direction: Direction) -> List<Path> {
  proved require can_continue(family, from, path, direction)
  claim every longer in result { can_continue(family, from, longer, direction) }

  match direction {
    :up => family.parents_of(path.relative()).map(parent => {
      Path { ..path, people: path.people + [parent], top: path.top + 1 }
    })
    :down => family.children_of(path.relative())
      .map(child => { Path { ..path, people: path.people + [child] } })
  }
}

// Returns the paths that go on from each of these to a sibling, over a parent that the two share.
// One that comes straight back down to the same person is harmless, as it's never the nearest.
fn turns(family: Chart, from: PersonId, ancestors: Paths) -> List<Path> {
  proved require can_all_continue(family, from, ancestors, :up)
  claim every path in result { can_continue(family, from, path, :down) }

  var found = List<Path>()
  for person, path in ancestors {
    for parent in family.parents_of(person) {
      for sibling in family.children_of(parent) {
        found.push(Path {
          people: path.people + [parent, sibling],
          top: path.top + 1,
          line: blood(family, person, sibling, parent),
        })
      }
    }
  }

  found
}

fn blood(family: Chart, a: PersonId, b: PersonId, parent: PersonId) -> Line {
  claim result == blood_of(family, a, b, parent)

  is_whole = shared_parents(family, a, b).any(other => other != parent)
  if is_whole { :whole_blood } else { :half_blood }
}

pub fn shared_parents(family: Chart, a: PersonId, b: PersonId) -> List<PersonId> {
  claim every parent: PersonId {
    result.has(parent) == (family.ties(a, parent) and family.ties(b, parent))
  }

  others = family.parents_of(b)
  family.parents_of(a).filter(parent => others.has(parent))
}
