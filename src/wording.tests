import ./families { family_of, named }

expect relation_title(1, 0) == "parent" and relation_title(0, 1) == "child"
expect relation_title(2, 0) == "grandparent" and relation_title(0, 3) == "great-grandchild"
expect relation_title(2, 1) == "uncle/aunt" and relation_title(1, 2) == "nephew/niece"
expect relation_title(4, 1) == "great-great-uncle/aunt"
expect relation_title(1, 5) == "3× great-nephew/niece"
expect relation_title(2, 2) == "1st cousin" and relation_title(13, 13) == "12th cousin"
expect relation_title(3, 4) == "2nd cousin once removed"
expect relation_title(7, 4) == "3rd cousin 3 times removed"

fn explained(clauses: Str, from: Str, to: Str) -> Text {
  family = family_of(clauses)
  paths = kinship.nearest_paths(family, named(family, from))
  path = paths[named(family, to)]
  ([relation(path)] + generations(family, path) + reasons(family, path)).join("\n")
}

test "a half-blood nephew by adoption" {
  family = "Ann† born Dad† Mum; Bo born Dad; Cy simple Bo"
  expect explained(family, "Ann", "Cy") == """
    nephew/niece, half-blood
        Ann †
    1 ↑ Dad †
    2 ↓ Bo
    3 ↓ Cy (simple adoption)
    1 up to the common ancestor, Dad, and 2 down.
    Ann and Bo share only Dad.
    Bo has no second parent on the chart.
    """
}

test "a sibling of whole blood, after a step-parent's adoption" {
  family = "Ann born Dad Mum; Ann full Mum Step; Bo born Mum Step"
  expect explained(family, "Ann", "Bo") == """
    sibling, whole blood
        Ann
    1 ↑ Mum (full adoption)
    2 ↓ Bo
    1 up to the common ancestor, Mum, and 1 down.
    Ann and Bo share Mum and Step.
    """
}

test "the direct line has no blood to explain" {
  expect explained("Ann born Dad", "Dad", "Ann") == "child, direct line\n    Dad\n1 ↓ Ann"
}
