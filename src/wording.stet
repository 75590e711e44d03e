// People and their kinship, in words.
import ./chart { Chart, PersonId }
import ./outline

pub fn full_name(family: Chart, person: PersonId) -> Text {
  if family.is_living(person) { family.name_of(person) } else { "{family.name_of(person)} †" }
}

pub fn name_list(family: Chart, people: [PersonId]) -> Text {
  names = family.by_name(people).map(person => Text(family.name_of(person)))
  if names.size <= 2 { return names.join(" and ") }
  "{names[..names.size - 1].join(", ")} and {names[names.size - 1]}"
}

// Returns a sentence for each way in which this person has parents.
pub fn parentage(family: Chart, person: PersonId) -> List<Text> {
  outline.origins(family, person).map(((descent, parents)) => {
    names = name_list(family, parents)
    match descent {
      :birth => "Born to {names}."
      :cut_birth => "Born to {names}, but a full adoption has cut those ties."
      :adoption(kind) => "Adopted by {names} ({kind.name})."
    }
  })
}
