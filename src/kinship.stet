// Degrees of kinship: the shortest path from one person to each relative, and its blood.
part proofs/kinship

import ./chart { Chart, PersonId }

// A path is direct if one end descends from the other, and otherwise it's collateral, of whole or
// half blood. Between paths of the same degree, the earlier case is preferred.
pub type Line = direct | whole_blood | half_blood

// The people from one person up to a common ancestor, who is at `top`, and then down to a relative.
pub data Path { people: List<PersonId>, top: Size, line: Line } where top < people.size

// Every claim about a degree calls these two, so each has a claim of its own.
pub fn Path.degree(self) -> Size {
  // It's the generations up to the common ancestor, and then those down.
  claim result == @people[..@top].size + @people[@top + 1..].size

  @people.size - 1
}

pub fn Path.relative(self) -> PersonId {
  claim result == @people.last()

  @people[@degree()]
}

pub fn Path.common_ancestor(self) -> PersonId { @people[@top] }

// Whether the path leads from one person to the other, each of its steps is a generation that may
// be counted, and its line is marked rightly.
pub spec fn connects(family: Chart, path: Path, from: PersonId, to: PersonId) -> Bool {
  people = path.people
  people[0] == from
    and people[people.size - 1] == to
    and (every i in 0..path.top { family.ties(people[i], people[i + 1]) })
    and (every i in path.top + 1..people.size { family.ties(people[i], people[i - 1]) })
    and path.line == line_of(family, path)
}

// The two branches of a collateral path begin with two children of the common ancestor. It's of
// half blood exactly when those two share no other parent.
pub spec fn line_of(family: Chart, path: Path) -> Line {
  (people, top) = (path.people, path.top)
  if top == 0 or top == people.size - 1 { return :direct }
  blood_of(family, people[top - 1], people[top + 1], people[top])
}

pub spec fn blood_of(family: Chart, a: PersonId, b: PersonId, parent: PersonId) -> Line {
  share_another = any other: PersonId {
    other != parent and family.ties(a, other) and family.ties(b, other)
  }

  if share_another { :whole_blood } else { :half_blood }
}

pub fn Path.is_as_near_as(self, other: Path) -> Bool {
  @degree() < other.degree() or (@degree() == other.degree() and Int(@line) <= Int(other.line))
}

// For each relative, the nearest path that has been found.
pub type Paths = Map<PersonId, Path>

// Whether the path to this person is at least as near as one of this degree and line.
pub spec fn reaches(paths: Paths, person: PersonId, degree: Int, line: Line) -> Bool {
  paths.get(person) is some(path)
    and (path.degree() < degree or (path.degree() == degree and Int(path.line) <= Int(line)))
}

// Whether these are paths from this person to all of their relatives, and no path is nearer.
pub spec fn are_nearest(family: Chart, from: PersonId, paths: Paths) -> Bool {
  (every to, path in paths { connects(family, path, from, to) }) and every other: Path {
    if connects(family, other, from, other.relative()) {
      reaches(paths, other.relative(), other.degree(), other.line)
    }
  }
}

// Returns the nearest path from this person to each of their relatives, and to themselves.
pub fn nearest_paths(family: Chart, from: PersonId) -> Paths {
  claim are_nearest(family, from, result)
  claim terminates
  claim never panics

  ancestors = spread(family, from, [], :up)
  others = spread(family, from, turns(family, from, ancestors), :down)
  spec descents = others
  nearest = merged(others, ancestors)
  prove every other: Path {
    if connects(family, other, from, other.relative()) {
      reaches(nearest, other.relative(), other.degree(), other.line)
    }
  } by {
    no_path_is_missed(family, from, ancestors, descents, other)
  }

  nearest
}

// Kinship is the same in both directions, in its degree and in its blood.
pub proof fn is_mutual(family: Chart, a: PersonId, b: PersonId, from_a: Paths, from_b: Paths) {
  require are_nearest(family, a, from_a) and are_nearest(family, b, from_b)
  claim from_a.has(b) == from_b.has(a)
  claim if from_a.get(b) is some(there) and from_b.get(a) is some(back) {
    there.degree() == back.degree() and there.line == back.line
  }

  if from_a.get(b) is some(there) { reaches_back(family, there, a, b, from_b) }
  if from_b.get(a) is some(back) { reaches_back(family, back, b, a, from_a) }
}

// Every path names only people who are on the chart.
pub proof fn stays_on_the_chart(family: Chart, path: Path, from: PersonId, to: PersonId) {
  require family.people.has(from) and connects(family, path, from, to)
  claim every i in 0..path.people.size { family.people.has(path.people[i]) }
}

// Wherever a fully adopted child is on a path, the parent next to them is one who adopted them.
pub proof fn never_crosses_a_cut(
  family: Chart,
  from: PersonId,
  to: PersonId,
  paths: Paths,
  at: Size,
  adopter: PersonId,
) {
  require are_nearest(family, from, paths)
  claim if paths.get(to) is some(path)
      and path.people.get(at) is some(child)
      and family.adoptions.get(child, adopter) == :full {
    (at >= path.top or family.adoptions.has(child, path.people[at + 1]))
      and (at <= path.top or family.adoptions.has(child, path.people[at - 1]))
  }
}

// A child whose adoptions are all simple loses no brother or sister, by birth or by adoption.
pub proof fn keeps_both_families(
  family: Chart,
  child: PersonId,
  parent: PersonId,
  sibling: PersonId,
  paths: Paths,
) {
  require are_nearest(family, child, paths)
  require every adopter: PersonId { family.adoptions.get(child, adopter) != :full }
  require family.births.has(child, parent) or family.adoptions.has(child, parent)
  require family.ties(sibling, parent)
  claim paths.get(sibling) is some(path) and path.degree() <= 2

  line = blood_of(family, child, sibling, parent)
  prove connects(family, Path { people: [child, parent, sibling], top: 1, line }, child, sibling)
}

fn merged(take first: Paths, second: Paths) -> Paths {
  proved require every to, path in second { path.relative() == to }
  claim every to, path in result { (old first).get(to) == path or second.get(to) == path }
  claim improves_on(result, old first) and improves_on(result, second)

  for _, path in second {
    invariant every to, known in first { (old first).get(to) == known or second.get(to) == known }

    _ = offer(edit first, path)
  }

  first
}

type Direction = up | down

// Keeps the path if it's the nearest so far to its relative, and returns whether it was kept.
fn offer(edit paths: Paths, path: Path) -> Bool {
  relative = path.relative()
  if paths.get(relative) is some(known) and known.is_as_near_as(path) { return false }
  paths[relative] = path
  true
}

// Goes in one direction, from `from` and from the end of each of `starts`, to everyone that can be
// reached. Whenever a person's path improves, they wait their turn to pass it on.
fn spread(family: Chart, from: PersonId, starts: [Path], direction: Direction) -> Paths {
  proved require every path in starts { can_continue(family, from, path, direction) }
  claim can_all_continue(family, from, result, direction)
  claim reaches(result, from, 0, :direct) and covers(result, starts)
  claim is_complete(family, result, direction)

  var paths = Paths(), waiting = Deque<PersonId>()
  paths[from] = Path { people: [from], top: 0, line: :direct }
  waiting.push_back(from)
  offer_all(edit paths, edit waiting, starts)
  while waiting.pop_front() is some(person) {
    invariant can_all_continue(family, from, paths, direction)

    // A path is only replaced by a nearer one, so no start is ever lost.
    invariant reaches(paths, from, 0, :direct) and covers(paths, starts)
    invariant every to, path in paths {
      waiting.items().has(to) or is_passed_on(family, paths, to, path, direction)
    }

    invariant every next in waiting.items() { paths.has(next) }

    // Each turn reaches someone new, or else shortens a path or the queue.
    decreases (family.people.size() + 1 - paths.size, total_distance(paths) + waiting.size)

    spec before = paths
    longer = longer_paths(family, from, paths[person], direction)
    offer_all(edit paths, edit waiting, longer)
    proof has_a_path_each(family, from, before, direction)
    prove is_passed_on(family, paths, person, before[person], direction)
    prove every to, path in before {
      if is_passed_on(family, before, to, path, direction) {
        is_passed_on(family, paths, to, path, direction)
      }
    }
  }

  paths
}

fn offer_all(edit paths: Paths, edit waiting: Deque<PersonId>, offers: [Path]) {
  claim improves_on(paths, old paths) and covers(paths, offers)
  claim every person in (old waiting).items() { waiting.items().has(person) }
  claim every to, path in paths {
    (old paths).get(to) == path
      or (offers.has(path) and path.relative() == to and waiting.items().has(to))
  }

  claim every person in waiting.items() { (old waiting).items().has(person) or paths.has(person) }

  // Nobody waits again unless they're newly reached, or their path has become nearer.
  claim paths.size > old paths.size
    or (paths.size == old paths.size
      and total_distance(paths) + waiting.size <= total_distance(old paths) + old waiting.size)

  for offered in offers {
    if offer(edit paths, offered) { waiting.push_back(offered.relative()) }
  }
}

fn longer_paths(family: Chart, from: PersonId, path: Path, direction: Direction) -> List<Path> {
  proved require can_continue(family, from, path, direction)
  claim every longer in result { can_continue(family, from, longer, direction) }
  claim every next: PersonId {
    if is_step(family, path.relative(), next, direction) {
      includes(result, next, path.degree() + 1, path.line)
    }
  }

  match direction {
    :up => family.parents_of(path.relative()).map(parent => {
      Path { ..path, people: path.people + [parent], top: path.top + 1 }
    })
    :down => family.children_of(path.relative())
      .map(child => { Path { ..path, people: path.people + [child] } })
  }
}

// Returns the paths that go on from each of these to a sibling, over a parent that the two share.
// One that comes straight back down to the same person is harmless, as it's never the nearest.
fn turns(family: Chart, from: PersonId, ancestors: Paths) -> List<Path> {
  proved require can_all_continue(family, from, ancestors, :up)
  claim every path in result { can_continue(family, from, path, :down) }
  claim every _, path in ancestors { includes_turns(family, result, path) }

  var found = List<Path>()
  for _, path in ancestors {
    invariant every person, done in ancestors {
      _rest.has(person) or includes_turns(family, found, done)
    }

    found += turns_from(family, from, path)
  }

  found
}

fn turns_from(family: Chart, from: PersonId, path: Path) -> List<Path> {
  proved require can_continue(family, from, path, :up)
  claim every turn in result { can_continue(family, from, turn, :down) }
  claim includes_turns(family, result, path)

  var found = List<Path>()
  parents = family.parents_of(path.relative())
  for at, parent in parents {
    invariant every done in parents[..at] { includes_turns_over(family, found, path, done) }

    found += turns_over(family, from, path, parent)
  }

  found
}

fn turns_over(family: Chart, from: PersonId, path: Path, parent: PersonId) -> List<Path> {
  proved require can_continue(family, from, path, :up) and family.ties(path.relative(), parent)
  claim every turn in result { can_continue(family, from, turn, :down) }
  claim includes_turns_over(family, result, path, parent)

  family.children_of(parent).map(sibling => Path {
    people: path.people + [parent, sibling],
    top: path.top + 1,
    line: blood(family, path.relative(), sibling, parent),
  })
}

fn blood(family: Chart, a: PersonId, b: PersonId, parent: PersonId) -> Line {
  claim result == blood_of(family, a, b, parent)

  is_whole = shared_parents(family, a, b).any(other => other != parent)
  if is_whole { :whole_blood } else { :half_blood }
}

pub fn shared_parents(family: Chart, a: PersonId, b: PersonId) -> List<PersonId> {
  claim every parent: PersonId {
    result.has(parent) == (family.ties(a, parent) and family.ties(b, parent))
  }

  others = family.parents_of(b)
  family.parents_of(a).filter(parent => others.has(parent))
}
