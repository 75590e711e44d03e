// A chart, together with all that the screen shows of it and that's too slow to work out for each
// key. A Sheet never changes, so an edit makes a new one.
import ./chart { Chart, PersonId }
import ./directory { Directory }
import ./heirs { Succession }
import ./kinship { Path }
import ./outline { Outline }

pub type Sheet {
  pub readonly family: Chart,
  pub readonly outline: Outline,
  pub readonly directory: Directory,
  pub readonly succession: Succession?,
}
  claim @directory.covers(@family)
  // The degrees and heirs are never left over from an earlier chart, or from a living person.
  claim if @succession is some(found) {
    found.is_right_for(@family) and is_deceased(@family, found.deceased)
  }

// The pick is dropped if that person has been removed, or marked as living.
pub fn Sheet.new(take family: Chart, picked: PersonId?) -> Sheet {
  claim identical(result.family, old family)
  claim result.picked()
    == if picked is some(person) and is_deceased(old family, person) { picked } else { none }

  succession: Succession? = if picked is some(person) and is_deceased(family, person) {
    heirs.succession(family, person)
  } else {
    none
  }

  Sheet { outline: Outline.new(family), directory: Directory.new(family), succession, family }
}

fn is_deceased(family: Chart, person: PersonId) -> Bool {
  claim result == (family.people.has(person) and not family.is_living(person))

  family.people.get(person) is some(found) and not found.is_living
}

// Returns the deceased person whose heirs are shown.
pub fn Sheet.picked(self) -> PersonId? { @succession?.deceased }

pub fn Sheet.path_to(self, person: PersonId) -> read Path? {
  if @succession is some(found) { found.paths.get(person) } else { none }
}

pub fn Sheet.is_heir(self, person: PersonId) -> Bool {
  @succession is some(found) and found.heirs.has(person)
}

pub fn Sheet.is_to_check(self, person: PersonId) -> Bool {
  @succession is some(found) and found.to_check.has(person)
}
