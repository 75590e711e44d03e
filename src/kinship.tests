import ./families { Link, family_of, named, names, tangle }

fn kin(clauses: Str, from: Str, to: Str) -> Text {
  family = family_of(clauses)
  paths = nearest_paths(family, named(family, from))
  path = paths.get(named(family, to)) else return "unrelated"
  "{path.degree()} {path.line.name}: {names(family, path.people)}"
}

const cousins = "Ann born Dad Mum; Bo born Dad Mum; Cy born Dad Eve; Di born Cy; Ed born Bo;"
  + "Dad born Gran Pop; Aunt born Gran Pop; Flo born Aunt"

expect kin(cousins, "Ann", "Ann") == "0 direct: Ann"
expect kin(cousins, "Ann", "Gran") == "2 direct: Ann Dad Gran"
expect kin(cousins, "Gran", "Ann") == "2 direct: Gran Dad Ann"
expect kin(cousins, "Ann", "Bo") == "2 whole_blood: Ann Dad Bo"
expect kin(cousins, "Ann", "Cy") == "2 half_blood: Ann Dad Cy"
expect kin(cousins, "Ann", "Di") == "3 half_blood: Ann Dad Cy Di"
expect kin(cousins, "Ann", "Ed") == "3 whole_blood: Ann Dad Bo Ed"
expect kin(cousins, "Ann", "Flo") == "4 whole_blood: Ann Dad Gran Aunt Flo"

test "having a child together doesn't make two people relatives" {
  expect kin(cousins, "Mum", "Dad") == "unrelated" and kin(cousins, "Ann", "Eve") == "unrelated"
}

test "a full adoption cuts the birth family off from the child and from the child's children" {
  family = "Ann born Mum Dad; Bo born Mum Dad; Kid born Ann; Cy born Eve Ian; Ann full Eve Ian"
  expect kin(family, "Ann", "Bo") == "unrelated" and kin(family, "Bo", "Kid") == "unrelated"
  expect kin(family, "Kid", "Cy") == "3 whole_blood: Kid Ann Eve Cy"
}

test "a simple adoption keeps both families, and doesn't join them to each other" {
  family = "Ann born Mum Dad; Bo born Mum Dad; Cy born Eve Ian; Ann simple Eve"
  expect kin(family, "Ann", "Bo") == "2 whole_blood: Ann Mum Bo"
  expect kin(family, "Ann", "Cy") == "2 half_blood: Ann Eve Cy"
  expect kin(family, "Bo", "Cy") == "unrelated"
}

test "a parent who is cut off doesn't count toward whole blood" {
  expect kin("Ann born Mum Dad; Bo born Mum Dad; Ann full Mum Step", "Ann", "Bo")
    == "2 half_blood: Ann Mum Bo"
}

test "a child who's adopted by a grandparent becomes their mother's sibling" {
  expect kin("Ann born Mum; Mum born Gran; Ann full Gran", "Ann", "Mum")
    == "2 half_blood: Ann Gran Mum"
  expect kin("Ann born Mum; Mum born Gran; Ann simple Gran", "Ann", "Mum") == "1 direct: Ann Mum"
}

test "a double cousin is of whole blood if either side is" {
  sides = each("Dad Mum", "Mum Dad")
  family = "Ann born {sides}; Bo born Unc Aunt; Dad born A; Unc born A; Mum born B C; Aunt born B C"
  expect kin(family, "Ann", "Bo") == "4 whole_blood: Ann Mum B Aunt Bo"
}

// The model is written from the spec's words, and tries every pair of lines of ancestors.
fn model_parents(family: Chart, child: PersonId) -> List<PersonId> {
  everyone = family.people.ids()
  is_cut = everyone.any(other => family.adoptions.get(child, other) == :full)
  everyone.filter(other => {
    family.adoptions.has(child, other) or (not is_cut and family.births.has(child, other))
  })
}

fn model_lines(family: Chart, person: PersonId) -> List<List<PersonId>> {
  var lines: List<List<PersonId>> = [[person]]
  for parent in model_parents(family, person) {
    for line in model_lines(family, parent) { lines.push([person] + line) }
  }

  lines
}

fn model_kinship(family: Chart, a: PersonId, b: PersonId) -> (Int, Line)? {
  var found = List<(Int, Line)>()
  b_lines = model_lines(family, b)
  for left in model_lines(family, a) {
    for right in b_lines {
      if left.last() != right.last() { continue }
      if left.size == 1 or right.size == 1 {
        found.push((left.size + right.size - 2, :direct))
        continue
      }

      others = model_parents(family, right[right.size - 2])
      shared = model_parents(family, left[left.size - 2]).count(parent => others.has(parent))
      found.push((left.size + right.size - 2, if shared == 1 { :half_blood } else { :whole_blood }))
    }
  }

  found.min_by(((degree, line)) => (degree, Int(line)))
}

test "degrees and blood agree with the model" (links: [Link; 14]) {
  family = tangle(links, [true; 7])
  for a in family.people.ids() {
    paths = nearest_paths(family, a)
    for b in family.people.ids() {
      expect paths.get(b).map(path => (Int(path.degree()), path.line))
        == model_kinship(family, a, b)
    }
  }
}
