import ./families {
  Life, Link, When, family_of, named, sample_dates, tangle, with_dates, with_lives, without_births,
}

fn standing_of_bo(family: Chart, death: Str) -> Standing {
  date = dates.parse(death) else panic("there's no date of death")
  JudgedBirths.new(family, date).standing_of(family, named(family, "Bo"))
}

fn standing_of(life: Str, death: Str) -> Standing {
  standing_of_bo(with_dates(family_of("Bo"), "Bo {life}"), death)
}

test standing_of {
  "..", "2020-03-15"            => :survived
  "..2020-03-16", "2020-03-15"  => :survived
  "..2020-04", "2020-03-15"     => :survived
  "..2020-03-15", "2020-03-15"  => :out
  "..<2020-03-16", "2020-03-15" => :out
  "..<2020-03-17", "2020-03-15" => :in_doubt
  "..2020-03", "2020-03-15"     => :in_doubt
  "..2020-01-01", "2020"        => :out
  "..2020-12-31", "2020"        => :in_doubt
  "..2021", "2020"              => :survived
  "..2020", "<2020"             => :survived
  "..1000", "<2020"             => :in_doubt
  "2021-01-09..", "2020-03-15"  => :survived
  "2021-01-10..", "2020-03-15"  => :out
  "2021-01..", "2020-03-15"     => :in_doubt
  "<2021-01-10..", "2020-03-15" => :survived
  "<9999..", "2020-03-15"       => :in_doubt
  "2022..<2030", "2020-03-15"   => :out
}

test "each test goes by its two dates alone" {
  // Born after the death, they can only have died after it too.
  expect standing_of("2020-06..<2022", "2020-03-15") == :in_doubt
  expect standing_of("1950..", "<2020") == :in_doubt and standing_of("..", "<2020") == :survived
}

test "a dead relative with no date of death is in doubt, unless born too late" {
  (born, expected) = each<(Str, Standing)>(("", :in_doubt), ("1000", :in_doubt), ("2022", :out))
  expect standing_of_bo(with_dates(family_of("Bo†"), "Bo {born}.."), "2020-03-15") == expected
}

// A slow model of the second test: a person's own date stands, and anyone else gets the worse of
// their birth parents' answers. Returns the answer, and those whose own dates got that answer.
fn judged(family: Chart, person: PersonId, death: Date) -> (Answer, List<PersonId>) {
  if family.people.at(person).born is some(born) {
    answer = born.is_by(death, days_after: 300)
    return (answer, if answer is :yes { [] } else { [person] })
  }

  parents = family.births.rights_of(person).map(parent => judged(family, parent, death))
  for answer in [Answer.no, :open] {
    causes = parents.filter(parent => parent.0 == answer).flat_map(parent => parent.1)
    if not causes.is_empty() { return (answer, causes) }
  }

  (:yes, [])
}

test "an unknown birth is judged by both birth parents, each by their date or in the same way" (
  links: [Link; 16],
  lives: [Life; 7],
  is_unknown: [Bool; 7],
  died: When,
) {
  family = with_lives(tangle(links, [true; 7]), without_births(lives, is_unknown))
  death = dates.parse(sample_dates[died]) else return
  births = JudgedBirths.new(family, death)
  for person in family.people.ids() {
    (answer, causes) = judged(family, person, death)
    expect births.answer(person) == answer
    expect births.cause(family, person) == match causes {
      [] => none
      [only] if only == person => :own_birth
      else => :ancestors(family.by_name(Set.of(causes).keys()))
    }
  }
}
