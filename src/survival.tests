import ./families { family_of, with_dates }

fn standing_of(life: Str, death: Str) -> Standing {
  standing(with_dates(family_of("Bo"), "Bo {life}").people.values[0], dates.parse(death))
}

test standing_of {
  "..", "2020-03-15"            => :survived
  "..2020-03-16", "2020-03-15"  => :survived
  "..2020-04", "2020-03-15"     => :survived
  "..2020-03-15", "2020-03-15"  => :out
  "..<2020-03-16", "2020-03-15" => :out
  "..<2020-03-17", "2020-03-15" => :in_doubt
  "..2020-03", "2020-03-15"     => :in_doubt
  "..2020-01-01", "2020"        => :out
  "..2020-12-31", "2020"        => :in_doubt
  "..2021", "2020"              => :survived
  "..2020", "<2020"             => :survived
  "..1000", "<2020"             => :in_doubt
  "2021-01-09..", "2020-03-15"  => :survived
  "2021-01-10..", "2020-03-15"  => :out
  "2021-01..", "2020-03-15"     => :in_doubt
  "<2021-01-10..", "2020-03-15" => :survived
  "<9999..", "2020-03-15"       => :in_doubt
  "2022..<2030", "2020-03-15"   => :out
  "9999..", ""                  => :survived
  "..9999", ""                  => :out
}

test "each test goes by its two dates alone" {
  // Born after the death, they can only have died after it too.
  expect standing_of("2020-06..<2022", "2020-03-15") == :in_doubt
  expect standing_of("1950..", "<2020") == :in_doubt and standing_of("..", "<2020") == :survived
}

test "a dead relative with no date of death is in doubt, unless born too late" {
  (born, expected) = each<(Str, Standing)>(("", :in_doubt), ("1000", :in_doubt), ("2022", :out))
  relative = with_dates(family_of("Bo†"), "Bo {born}..").people.values[0]
  expect standing(relative, dates.parse("2020-03-15")) == expected
}
