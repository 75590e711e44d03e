import ./families {
  Life, Link, family_of, named, names, tangle, with_dates, with_lives, without_births,
}
import ./dates

fn heirs_of_ann(clauses: Str) -> Text {
  family = family_of("Ann†; {clauses}")
  names(family, succession(family, named(family, "Ann")).heirs)
}

expect heirs_of_ann("Stranger") == ""

test "siblings of whole and half blood are heirs together, ahead of a nephew" {
  expect heirs_of_ann("Ann born Dad Mum; Zoe born Dad Mum; Élie born Dad; Neph born Zoe")
    == "Élie Zoe"
}

test "a nephew and an aunt are both at the third degree, ahead of a cousin" {
  family = "Ann born Dad; Bo† born Dad; Neph born Bo; Dad born Pop; Aunt born Pop; Cuz born Aunt"
  expect heirs_of_ann(family) == "Aunt Neph"
}

test "a cousin inherits if a full adoption has cut the only sibling off" {
  family = "Ann born Dad; Bo born Dad; Dad born Pop; Aunt† born Pop; Cuz born Aunt"
  expect heirs_of_ann("{family}; Bo simple Eve") == "Bo"
  expect heirs_of_ann("{family}; Bo full Eve") == "Cuz"
}

test "the living direct line is listed apart, nearest first" {
  family = family_of("Ann† born Mum Dad†; Mum born Gran; Son born Ann; Bo born Mum")
  found = succession(family, named(family, "Ann"))
  expect names(family, found.heirs) == "Bo"
  expect names(family, found.direct_line) == "Mum Son Gran"
}

test "nobody is listed twice, and the deceased is never their own heir" (
  links: [Link; 12],
  living: [Bool; 7],
) {
  family = tangle(links, living)
  for deceased in family.people.ids() {
    found = succession(family, deceased)
    listed = found.heirs + found.direct_line
    expect Set.of(listed).size == listed.size and not found.heirs.has(deceased)
    expect listed.all(person => family.is_living(person))
  }
}

// Returns the heirs, those to check, and the direct line's survivors and those in doubt.
fn lists_of_ann(clauses: Str, lives: Str) -> List<Text> {
  family = with_dates(family_of(clauses), lives)
  found = succession(family, named(family, "Ann"))
  [found.heirs, found.to_check, found.direct_line, found.direct_in_doubt].map(
    list => names(family, list)
  )
}

test "those in doubt are to check as far as the heirs' degree, or all if there's no heir" {
  family = "Ann born Dad†; Zoe† born Dad; Élie† born Dad; Al† born Zoe; Bea born Zoe; Cy† born Al"
  expect lists_of_ann(family, "Ann ..2020") == ["Bea", "Élie Zoe Al", "", "Dad"]
  expect lists_of_ann(family, "Ann ..2020; Bea ..2019") == ["", "Élie Zoe Al Cy", "", "Dad"]
  expect lists_of_ann(family, "Ann ..2020; Zoe ..2021; Dad ..2021") == ["Zoe", "Élie", "Dad", ""]
}

test "with no date of death, the living survive and the dead are out, whatever their dates" {
  family = "Ann† born Dad†; Bo born Dad"
  expect lists_of_ann(family, "Bo 9999..") == ["Bo", "", "", ""]
  expect lists_of_ann(family, "Bo ..9999") == ["", "", "", ""]
}

test "the deceased isn't in their own direct line, however loose their date" {
  expect lists_of_ann("Ann", "Ann ..{each("2020-03-15", "2020", "<2020")}") == ["", "", "", ""]
}

// Returns one of the days that a date stands for, and most often the first or the last.
fn some_day(date: dates.Date?, choice: u8) -> Int {
  last = date?.last else 20_000
  first = date?.first else last - 5000
  if choice % 3 == 0 {
    first
  } else if choice % 3 == 1 {
    last
  } else {
    first + (last - first) * choice / 255
  }
}

// Whether this person was born by that day, or if their birth is unknown, both birth parents were.
fn is_born_by(family: Chart, choices: [(u8, u8); 7], person: PersonId, day: Int) -> Bool {
  born = family.people.at(person).born else return family.births.rights_of(person)
    .all(parent => is_born_by(family, choices, parent, day))

  some_day(born, choices[family.people.position_of(person)].0) <= day
}

test "whichever days the dates stand for, the true heirs are listed" (
  links: [Link; 12],
  living: [Bool; 7],
  lives: [Life; 7],
  choices: [(u8, u8); 7],
) {
  check_true_heirs(with_lives(tangle(links, living), lives), choices)
}

test "they are when many births are unknown, too" (
  links: [Link; 16],
  living: [Bool; 7],
  lives: [Life; 7],
  is_unknown: [Bool; 7],
  choices: [(u8, u8); 7],
) {
  check_true_heirs(with_lives(tangle(links, living), without_births(lives, is_unknown)), choices)
}

fn check_true_heirs(family: Chart, choices: [(u8, u8); 7]) {
  people = family.people.values
  for at, deceased in family.people.ids() {
    if people[at].died is none { continue }
    death = some_day(people[at].died, choices[at].1)
    found = succession(family, deceased)
    survivors = found.paths.keys().filter(person => {
      n = family.people.position_of(person)
      found.paths[person].line != :direct
        and (people[n].is_living or some_day(people[n].died, choices[n].1) > death)
        and is_born_by(family, choices, person, death + 300)
    })

    lowest = survivors.map(person => found.paths[person].degree()).min()
    true_heirs = Set.of(survivors.filter(person => found.paths[person].degree() == lowest))
    expect Set.of(found.heirs + found.to_check).has_all(true_heirs)
    expect found.is_provisional() or Set.of(found.heirs) == true_heirs

    listed = found.heirs + found.to_check + found.direct_line + found.direct_in_doubt
    expect Set.of(listed).size == listed.size and not listed.has(deceased)
  }
}
