import ./chart_file
import ./wording
import ./families { family_of, named, names, with_dates }

fn parents(family: Chart, name: Str) -> Text {
  names(family, family.parents_of(named(family, name)))
}

fn children(family: Chart, name: Str) -> Text {
  names(family, family.children_of(named(family, name)))
}

test "a simple adoption keeps the birth family" {
  family = family_of("Ann born Mum Dad; Ann simple Eve")
  expect parents(family, "Ann") == "Mum Dad Eve"
  expect children(family, "Mum") == "Ann" and children(family, "Eve") == "Ann"
}

test "a full adoption cuts the birth family, until it's removed" {
  var family = family_of("Ann born Mum Dad; Bo born Mum; Ann full Eve")
  expect parents(family, "Ann") == "Eve" and children(family, "Mum") == "Bo"

  family.remove_adoption(named(family, "Ann"), named(family, "Eve"))
  expect parents(family, "Ann") == "Mum Dad" and children(family, "Eve") == ""
}

test "a birth parent who also adopts stays a parent, once" {
  family = family_of("Ann born Mum Dad; Ann full Step Mum; Bo born Dad; Bo simple Dad")
  expect parents(family, "Ann") == "Step Mum" and parents(family, "Bo") == "Dad"
  expect children(family, "Dad") == "Bo"
}

test "an adoption can be converted" {
  expect parents(family_of("Ann born Mum; Ann simple Eve; Ann full Eve"), "Ann") == "Eve"
  expect parents(family_of("Ann born Mum; Ann full Eve; Ann simple Eve"), "Ann") == "Mum Eve"
}

test "nobody can be their own ancestor, even through a birth that's cut" {
  link = each("born", "simple", "full")
  expect family_of("Ann {link} Ann") fails Refusal.own_ancestor
  expect family_of("Ann born Bo; Bo simple Cy; Cy {link} Ann") fails Refusal.own_ancestor
  expect family_of("Ann born Bo; Ann full Cy; Bo {link} Ann") fails Refusal.own_ancestor
}

test "a link is recorded once, and there's no third birth parent" {
  expect family_of("Ann {each("born", "simple", "full")} Bo Bo") fails Refusal.already_recorded
  expect family_of("Ann born Bo Cy Di") fails Refusal.third_parent
}

test "removing a person removes their links" {
  var family = family_of("Ann born Mum; Ann full Eve; Eve born Gran; Bo born Eve")
  family.remove(named(family, "Eve"))
  expect parents(family, "Ann") == "Mum" and parents(family, "Bo") == ""
  expect children(family, "Gran") == ""
}

test "a date of death marks a person as deceased, and they stay so until it's cleared" {
  var family = with_dates(family_of("Ann"), "Ann 1990-05..1990")
  ann = named(family, "Ann")
  expect family.set_living(ann, true) fails Refusal.living_but_died
  family.set_dates(ann, none, none)
  expect not family.is_living(ann)
  expect family.set_living(ann, true) succeeds
}

test "a death is refused only if it's certainly before the birth" {
  family = family_of("Ann")
  early = each("1990-04-30", "<1990-05", "1989")
  expect with_dates(family, "Ann 1990-05..{early}") fails Refusal.died_before_birth
  possible = each("1990-05..1990-05-01", "1990-05..<1990-05-02", "<2000..1000", "..<1000")
  expect with_dates(family, "Ann {possible}") succeeds
}

fn merged(take family: Chart, kept: Str, duplicate: Str) -> Chart {
  family.merge(named(family, kept), named(family, duplicate))
  family
}

fn parentage(family: Chart, name: Str) -> Text {
  wording.parentage(family, named(family, name)).join(" ")
}

test "a merge keeps the links of both entries, and one that both had only once" {
  as_children = "Ann born Mum; Ann simple Eve; Nan born Mum Dad; Nan simple Eve Flo"
  as_parents = "Bo born Ann Nan; Cy born Nan; Cy simple Ann; Di full Ann Nan; Ed full Nan"
  family = merged(family_of("{as_children}; {as_parents}"), "Ann", "Nan")
  expect names(family, family.by_name(family.people.ids())) == "Ann Bo Cy Dad Di Ed Eve Flo Mum"
  expect parentage(family, "Ann") == "Born to Dad and Mum. Adopted by Eve and Flo (simple)."
  expect parentage(family, "Bo") == "Born to Ann."
  expect parentage(family, "Cy") == "Born to Ann. Adopted by Ann (simple)."
  expect parentage(family, each("Di", "Ed")) == "Adopted by Ann (full)."
}

test "a merge keeps each date, and the person is deceased if either entry was" {
  (kept, duplicate) = each(("Ann", "Nan"), ("Nan", "Ann"))
  dated = with_dates(family_of("Ann; Nan"), "Ann 1950..; Nan {each("", "1950")}..<2020")
  (born, died) = (dates.parse("1950"), dates.parse("<2020"))
  expect merged(dated, kept, duplicate).people.values
    == [Person { name: Name(kept), is_living: false, born, died }]
  expect not merged(family_of("Ann†; Nan"), kept, duplicate).people.values[0].is_living
  expect merged(family_of("Ann; Nan"), kept, duplicate).people.values[0].is_living
}

fn check_refusal(family: Chart, expected: Refusal) {
  (kept, duplicate) = each(("Ann", "Nan"), ("Nan", "Ann"))
  var after = copy family, found: Refusal? = none
  after.merge(named(family, kept), named(family, duplicate)) catch refusal { found = refusal }
  expect found == expected and chart_file.encode(after) == chart_file.encode(family)
}

test "entries with different parents or kinds of adoption aren't merged" {
  (clauses, refusal) = each<(Str, Refusal)>(
    ("Ann born Bo Cy; Nan born Bo Di", :different_parents),
    ("Ann born Bo Cy; Ann full Eve; Nan born Di", :different_parents),
    ("Ann simple Eve; Nan full Eve", :adopted_both_ways),
    ("Bo simple Ann; Bo full Nan", :adopts_both_ways),
  )

  check_refusal(family_of(clauses), refusal)
}

test "nor are those whose dates aren't typed the same, even if they stand for the same days" {
  (one, other) = each(("1970", "1971"), ("1970", "1970-05"), ("<1970", "<1970-01-01"))
  family = family_of("Ann; Nan")
  check_refusal(with_dates(family, "Ann {one}..; Nan {other}.."), :different_births)
  check_refusal(with_dates(family, "Ann ..{one}; Nan ..{other}"), :different_deaths)
}

test "a merge makes nobody their own ancestor, even through a birth that's cut" {
  link = each("born", "simple", "full")
  line =
    each("Ann {link} Nan", "Ann born Bo; Bo {link} Nan", "Ann born Bo; Ann full Cy; Bo {link} Nan")
  check_refusal(family_of(line), :own_ancestor)
}

test "a merge makes nobody certainly dead before their birth" {
  family = family_of("Ann; Nan")
  check_refusal(with_dates(family, "Ann 1990-05..; Nan ..<1990-05"), :died_before_birth)
  expect merged(with_dates(family, "Ann 1990-05..; Nan ..1990"), "Ann", "Nan") succeeds
}
