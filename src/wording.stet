// People and their kinship, in words.
import ./chart { Chart, Person, PersonId }
import ./dates { Date }
import ./heirs { Succession }
import ./kinship { Path }
import ./outline
import ./survival { JudgedBirths }

pub fn full_name(family: Chart, person: PersonId) -> Text {
  if family.is_living(person) { family.name_of(person) } else { "{family.name_of(person)} †" }
}

// Returns what follows a name where namesakes have to be told apart, as in " † 1950–2021".
pub fn life_marks(person: Person) -> Text {
  dagger = if person.is_living { "" } else { " †" }
  if not person.has_dates() { return dagger }
  "{dagger} {year_of(person.born)}–{year_of(person.died)}"
}

fn year_of(known: Date?) -> Text {
  date = known else return ""
  match date.year() {
    :during(year) => "{year}"
    :before(year) => "<{year}"
    :during_or_before(year) => "≤{year}"
  }
}

fn name_with_years(family: Chart, person: PersonId) -> Text {
  family.name_of(person) + life_marks(family.people.at(person))
}

// Returns none if neither date is known.
pub fn whole_dates(person: Person) -> Text? {
  match (person.born?.text, person.died?.text) {
    (some(born), some(died)) => "Born {born}, died {died}"
    (some(born), none) => "Born {born}"
    (none, some(died)) => "Died {died}"
    (none, none) => none
  }
}

pub fn name_list(family: Chart, people: [PersonId]) -> Text {
  names = family.by_name(people).map(person => Text(family.name_of(person)))
  if names.size <= 2 { return names.join(" and ") }
  "{names[..names.size - 1].join(", ")} and {names[names.size - 1]}"
}

// Returns a few words that tell this person from a namesake.
pub fn identification(family: Chart, person: PersonId) -> Text {
  parents = family.parents_of(person)
  if not parents.is_empty() { return "child of {name_list(family, parents)}" }
  children = family.children_of(person)
  if children.is_empty() { "" } else { "parent of {name_list(family, children)}" }
}

// Returns a sentence for each way in which this person has parents.
pub fn parentage(family: Chart, person: PersonId) -> List<Text> {
  outline.origins(family, person).map(((descent, parents)) => {
    names = name_list(family, parents)
    match descent {
      :birth => "Born to {names}."
      :cut_birth => "Born to {names}, but a full adoption has cut those ties."
      :adoption(kind) => "Adopted by {names} ({kind.name})."
    }
  })
}

// Names the relative at the end of a path, as in "first cousin, half-blood".
pub fn relation(path: Path) -> Text {
  title = relation_title(path.top, path.degree() - path.top)
  match path.line {
    :direct => "{title}, direct line"
    :whole_blood => "{title}, whole blood"
    :half_blood => "{title}, half-blood"
  }
}

fn relation_title(up: Int, down: Int) -> Text {
  match (up, down) {
    (0, 0) => "self"
    (1, 0) => "parent"
    (0, 1) => "child"
    (1, 1) => "sibling"
    (_, 0) => "{greats(up - 2)}grandparent"
    (0, _) => "{greats(down - 2)}grandchild"
    (_, 1) => "{greats(up - 2)}uncle/aunt"
    (1, _) => "{greats(down - 2)}nephew/niece"
    else => "{ordinal(min(up, down) - 1)} cousin{removal((up - down).abs())}"
  }
}

fn greats(count: Int) -> Text {
  if count <= 2 { "great-".repeat(count) } else { "{count}× great-" }
}

fn ordinal(n: Int) -> Text {
  if 11 <= n % 100 <= 13 { return "{n}th" }
  match n % 10 {
    1 => "{n}st"
    2 => "{n}nd"
    3 => "{n}rd"
    else => "{n}th"
  }
}

fn removal(generations: Int) -> Text {
  match generations {
    0 => ""
    1 => " once removed"
    2 => " twice removed"
    else => " {generations} times removed"
  }
}

// Returns a line for each person on the path, with the count of generations so far.
pub fn generations(family: Chart, path: Path) -> List<Text> {
  people = path.people
  width = "{path.degree()}".size
  var lines: List<Text> = ["{" ".repeat(width)}   {name_with_years(family, people[0])}"]
  for at in 1..people.size {
    (arrow, child, parent) = if at <= path.top {
      ("↑", people[at - 1], people[at])
    } else {
      ("↓", people[at], people[at - 1])
    }

    count = "{at}".pad_start(width)
    lines.push(
      "{count} {arrow} {name_with_years(family, people[at])}{tie_note(family, child, parent)}"
    )
  }

  lines
}

fn tie_note(family: Chart, child: PersonId, parent: PersonId) -> Text {
  // A step is called an adoption exactly when no birth that still counts would make it.
  claim result.is_empty() == (family.births.has(child, parent) and not family.is_cut_off(child))

  if family.births.has(child, parent) and not family.is_fully_adopted(child) { return "" }
  " ({family.adoptions.at(child, parent).name} adoption)"
}

// Returns sentences that say why the path has its degree and its blood.
pub fn reasons(family: Chart, path: Path) -> List<Text> {
  if path.line is :direct { return [] }
  ancestor = family.name_of(path.common_ancestor())
  siblings = [path.people[path.top - 1], path.people[path.top + 1]]
  shared = kinship.shared_parents(family, siblings[0], siblings[1])
  var sentences: List<Text> = [
    "{path.top} up to the common ancestor, {ancestor}, and {path.degree() - path.top} down.",
  ]

  if path.line is :whole_blood {
    sentences.push("{name_list(family, siblings)} share {name_list(family, shared)}.")
    return sentences
  }

  sentences.push("{name_list(family, siblings)} share only {ancestor}.")

  // The half blood may only be a gap in the records.
  for sibling in siblings {
    if family.parents_of(sibling).size == 1 {
      sentences.push("{family.name_of(sibling)} has no second parent on the chart.")
    } else if family.births.rights_of(sibling).size < 2 and not family.is_fully_adopted(sibling) {
      sentences.push("A birth parent of {family.name_of(sibling)} is missing from the chart.")
    }
  }

  sentences
}

// Says how a relative fares in the two tests. Returns none if the deceased has no date of death.
pub fn fate(family: Chart, found: Succession, person: PersonId) -> Text? {
  judged = try found.judged_births
  deceased = family.name_of(found.deceased)
  match judged.standing_of(family, person) {
    :survived => "Survived {deceased}."
    :out => "Out: {why_out(family, judged, person)}."
    :in_doubt => why_in_doubt(family, judged, person, deceased)
  }
}

// Someone who fails both tests is said to have been born too late.
fn why_out(family: Chart, judged: JudgedBirths, person: PersonId) -> Text {
  if judged.answer(person) is not :no { return early_death(family.people.at(person), judged.death) }
  too_late = "over {survival.days_to_be_born} days after the death"
  if judged.cause(family, person) is some(:ancestors(ancestors)) {
    "born too late, as a descendant of {name_list(family, ancestors)}, born {too_late}"
  } else {
    "born too late, {too_late}"
  }
}

fn early_death(relative: Person, death: Date) -> Text {
  died = relative.died else panic("whoever didn't outlive the deceased has a date of death")
  match died.is_by(death, days_after: -1) {
    :yes => "died first"
    :no => "died the same day"
    :open => "died first or the same day"
  }
}

// Asks to check each date that leaves a test open by being more than one day.
fn why_in_doubt(family: Chart, judged: JudgedBirths, person: PersonId, deceased: Str) -> Text {
  relative = family.people.at(person)
  cause = judged.cause(family, person)
  var events = match cause {
    none => List<Event>()
    some(:own_birth) => [birth_of(relative)]
    some(:ancestors(ancestors)) => ancestors.map(ancestor => birth_of(family.people.at(ancestor)))
  }

  if survival.outlived(relative, judged.death) is :open {
    events.push(Event { name: "{relative.name}'s death", date: relative.died })
  }

  events.push(Event { name: "{deceased}'s death", date: judged.death })
  request = "In doubt: check the date of {loose_events(events)}."
  some(:ancestors(ancestors)) = cause else return request
  "{request} They descend from {name_list(family, ancestors)}, who may have been born too late."
}

// Someone's birth or death.
type Event { name: Text, date: Date? }

fn birth_of(person: Person) -> Event { Event { name: "{person.name}'s birth", date: person.born } }

// Names those of the events that aren't known to the day.
fn loose_events(events: [Event]) -> Text {
  events
    .filter(event => not (event.date is some(date) and date.is_one_day()))
    .map(event => "{event.name} ({event.date?.text else "unknown"})")
    .join(" and of ")
}
