import ./families { family_of, named, names, with_dates }

fn parents(family: Chart, name: Str) -> Text {
  names(family, family.parents_of(named(family, name)))
}

fn children(family: Chart, name: Str) -> Text {
  names(family, family.children_of(named(family, name)))
}

test "a simple adoption keeps the birth family" {
  family = family_of("Ann born Mum Dad; Ann simple Eve")
  expect parents(family, "Ann") == "Mum Dad Eve"
  expect children(family, "Mum") == "Ann" and children(family, "Eve") == "Ann"
}

test "a full adoption cuts the birth family, until it's removed" {
  var family = family_of("Ann born Mum Dad; Bo born Mum; Ann full Eve")
  expect parents(family, "Ann") == "Eve" and children(family, "Mum") == "Bo"

  family.remove_adoption(named(family, "Ann"), named(family, "Eve"))
  expect parents(family, "Ann") == "Mum Dad" and children(family, "Eve") == ""
}

test "a birth parent who also adopts stays a parent, once" {
  family = family_of("Ann born Mum Dad; Ann full Step Mum; Bo born Dad; Bo simple Dad")
  expect parents(family, "Ann") == "Step Mum" and parents(family, "Bo") == "Dad"
  expect children(family, "Dad") == "Bo"
}

test "an adoption can be converted" {
  expect parents(family_of("Ann born Mum; Ann simple Eve; Ann full Eve"), "Ann") == "Eve"
  expect parents(family_of("Ann born Mum; Ann full Eve; Ann simple Eve"), "Ann") == "Mum Eve"
}

test "nobody can be their own ancestor, even through a birth that's cut" {
  link = each("born", "simple", "full")
  expect family_of("Ann {link} Ann") fails Refusal.own_ancestor
  expect family_of("Ann born Bo; Bo simple Cy; Cy {link} Ann") fails Refusal.own_ancestor
  expect family_of("Ann born Bo; Ann full Cy; Bo {link} Ann") fails Refusal.own_ancestor
}

test "a link is recorded once, and there's no third birth parent" {
  expect family_of("Ann {each("born", "simple", "full")} Bo Bo") fails Refusal.already_recorded
  expect family_of("Ann born Bo Cy Di") fails Refusal.third_parent
}

test "removing a person removes their links" {
  var family = family_of("Ann born Mum; Ann full Eve; Eve born Gran; Bo born Eve")
  family.remove(named(family, "Eve"))
  expect parents(family, "Ann") == "Mum" and parents(family, "Bo") == ""
  expect children(family, "Gran") == ""
}

test "a date of death marks a person as deceased, and they stay so until it's cleared" {
  var family = with_dates(family_of("Ann"), "Ann 1990-05..1990")
  ann = named(family, "Ann")
  expect family.set_living(ann, true) fails Refusal.living_but_died
  family.set_dates(ann, none, none)
  expect not family.is_living(ann)
  expect family.set_living(ann, true) succeeds
}

test "a death is refused only if it's certainly before the birth" {
  family = family_of("Ann")
  early = each("1990-04-30", "<1990-05", "1989")
  expect with_dates(family, "Ann 1990-05..{early}") fails Refusal.died_before_birth
  possible = each("1990-05..1990-05-01", "1990-05..<1990-05-02", "<2000..1000", "..<1000")
  expect with_dates(family, "Ann {possible}") succeeds
}
