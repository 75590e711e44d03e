import ./families { Link, family_of, named, names, tangle }

fn heirs_of_ann(clauses: Str) -> Text {
  family = family_of("Ann†; {clauses}")
  names(family, succession(family, named(family, "Ann")).heirs)
}

expect heirs_of_ann("Stranger") == ""

test "siblings of whole and half blood are heirs together, ahead of a nephew" {
  expect heirs_of_ann("Ann born Dad Mum; Zoe born Dad Mum; Élie born Dad; Neph born Zoe")
    == "Élie Zoe"
}

test "a nephew and an aunt are both at the third degree, ahead of a cousin" {
  family = "Ann born Dad; Bo† born Dad; Neph born Bo; Dad born Pop; Aunt born Pop; Cuz born Aunt"
  expect heirs_of_ann(family) == "Aunt Neph"
}

test "a cousin inherits if a full adoption has cut the only sibling off" {
  family = "Ann born Dad; Bo born Dad; Dad born Pop; Aunt† born Pop; Cuz born Aunt"
  expect heirs_of_ann("{family}; Bo simple Eve") == "Bo"
  expect heirs_of_ann("{family}; Bo full Eve") == "Cuz"
}

test "the living direct line is listed apart, nearest first" {
  family = family_of("Ann† born Mum Dad†; Mum born Gran; Son born Ann; Bo born Mum")
  found = succession(family, named(family, "Ann"))
  expect names(family, found.heirs) == "Bo"
  expect names(family, found.direct_line) == "Mum Son Gran"
}

test "nobody is listed twice, and the deceased is never their own heir" (
  links: [Link; 12],
  living: [Bool; 7],
) {
  family = tangle(links, living)
  for deceased in family.people.ids() {
    found = succession(family, deceased)
    listed = found.heirs + found.direct_line
    expect Set.of(listed).size == listed.size and not found.heirs.has(deceased)
    expect listed.all(person => family.is_living(person))
  }
}
