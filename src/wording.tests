import ./families { family_of, named, with_dates }

expect relation_title(1, 0) == "parent" and relation_title(0, 1) == "child"
expect relation_title(2, 0) == "grandparent" and relation_title(0, 3) == "great-grandchild"
expect relation_title(2, 1) == "uncle/aunt" and relation_title(1, 2) == "nephew/niece"
expect relation_title(4, 1) == "great-great-uncle/aunt"
expect relation_title(1, 5) == "3× great-nephew/niece"
expect relation_title(2, 2) == "1st cousin" and relation_title(13, 13) == "12th cousin"
expect relation_title(3, 4) == "2nd cousin once removed"
expect relation_title(7, 4) == "3rd cousin 3 times removed"

fn explained(clauses: Str, from: Str, to: Str) -> Text {
  family = family_of(clauses)
  paths = kinship.nearest_paths(family, named(family, from))
  path = paths[named(family, to)]
  ([relation(path)] + generations(family, path) + reasons(family, path)).join("\n")
}

test "a half-blood nephew by adoption" {
  family = "Ann† born Dad† Mum; Bo born Dad; Cy simple Bo"
  expect explained(family, "Ann", "Cy") == """
    nephew/niece, half-blood
        Ann †
    1 ↑ Dad †
    2 ↓ Bo
    3 ↓ Cy (simple adoption)
    1 up to the common ancestor, Dad, and 2 down.
    Ann and Bo share only Dad.
    Bo has no second parent on the chart.
    """
}

test "a sibling of whole blood, after a step-parent's adoption" {
  family = "Ann born Dad Mum; Ann full Mum Step; Bo born Mum Step"
  expect explained(family, "Ann", "Bo") == """
    sibling, whole blood
        Ann
    1 ↑ Mum (full adoption)
    2 ↓ Bo
    1 up to the common ancestor, Mum, and 1 down.
    Ann and Bo share Mum and Step.
    """
}

test "the direct line has no blood to explain" {
  expect explained("Ann born Dad", "Dad", "Ann") == "child, direct line\n    Dad\n1 ↓ Ann"
}

test "a birth parent who also adopts is a parent by birth, unless the birth is cut" {
  family = "Ann born Mum; Ann simple Mum"
  expect explained(family, "Ann", "Mum") == "parent, direct line\n    Ann\n1 ↑ Mum"
  expect explained("{family}; Ann full Eve", "Mum", "Ann").ends_with("1 ↓ Ann (simple adoption)")
}

test "a simple adoption doesn't hide that a birth parent is missing" {
  family = "Ann born Dad Mum; Bo born Dad"
  expect explained("{family}; Bo simple Eve", "Ann", "Bo")
    .ends_with("only Dad.\nA birth parent of Bo is missing from the chart.")

  // After a full adoption, the missing parent would make no difference.
  expect explained("{family}; Bo full Dad Eve", "Ann", "Bo").ends_with("share only Dad.")
}

fn marks_of(life: Str) -> Text {
  life_marks(with_dates(family_of("Ann"), "Ann {life}").people.values[0])
}

test marks_of {
  ".."                    => ""
  "1962.."                => " 1962–"
  "1950-02-03..2021-06"   => " † 1950–2021"
  "..<2020"               => " † –<2020"
  "<1950-01..<2020-01-01" => " † <1950–<2020"
  "<1950-02..<2020-01-02" => " † ≤1950–≤2020"
}

test "a path has the years that are known" {
  family =
    with_dates(family_of("Ann born Dad; Bo simple Dad"), "Ann 1950..2020-03; Bo 1962-07-01..")
  path = kinship.nearest_paths(family, named(family, "Ann"))[named(family, "Bo")]
  expect generations(family, path)
    == ["    Ann † 1950–2020", "1 ↑ Dad", "2 ↓ Bo 1962– (simple adoption)"]
}

fn fate_of(life: Str, death: Str) -> Text? {
  fate_of_bo(with_dates(family_of("Bo; Ann†"), "Bo {life}; Ann ..{death}"))
}

fn fate_of_bo(family: Chart) -> Text? {
  fate(family, heirs.succession(family, named(family, "Ann")), named(family, "Bo"))
}

test fate_of {
  "..2021", ""                      => none
  "..", "2020-03-15"                => "Survived Ann."
  "..2020-03-14", "2020-03-15"      => "Out: died first."
  "..<2020-03-15", "2020-03-15"     => "Out: died first."
  "..2020-03-15", "2020-03-15"      => "Out: died the same day."
  "..<2020-03-16", "2020-03-15"     => "Out: died first or the same day."
  "..2020-01-01", "2020"            => "Out: died first or the same day."
  "2021-01-10..<2030", "2020-03-15" => "Out: born too late, over 300 days after the death."
  "1950..2020", "2020-03-15"        => "In doubt: check the date of Bo's death (2020)."
  "2021-01..2030", "2020-03-15"     => "In doubt: check the date of Bo's birth (2021-01)."
  "..2020-12-31", "2020"            => "In doubt: check the date of Ann's death (2020)."
  "2021..", "2020"                  => "In doubt: check the date of Bo's birth (2021) and of Ann's death (2020)."
}

test "an unknown birth is explained by each ancestor who settles it, and by no other" {
  family = family_of("Bo born Dad Mum; Mum born Gran; Gran born Old; Ann")
  (lives, expected) = each<(Str, Str)>(
    ("Dad 1990..; Gran 1950..; Old 2030..", "Survived Ann."),
    (
      "Dad 2021..; Old 2022..",
      "Out: born too late, as a descendant of Old, born over 300 days after the death.",
    ),
    (
      "Dad 2022..; Gran 2022..; Old 2022..",
      "Out: born too late, as a descendant of Dad and Gran, born over 300 days after the death.",
    ),
    ("Bo ..2019; Dad 2021..", "Out: died first."),
    (
      "Bo ..2019; Dad 2022..",
      "Out: born too late, as a descendant of Dad, born over 300 days after the death.",
    ),
    (
      "Dad 2021..; Gran 2021-01..",
      "In doubt: check the date of Dad's birth (2021) and of Gran's birth (2021-01). They descend from Dad and Gran, who may have been born too late.",
    ),
    (
      "Ann ..2020; Bo ..2020; Mum 2021-01-09..",
      "In doubt: check the date of Bo's death (2020) and of Ann's death (2020). They descend from Mum, who may have been born too late.",
    ),
  )

  expect fate_of_bo(with_dates(family, "Ann ..2020-03-15; {lives}")) == expected
}
