// The state of the editor, and what the user can do to it. It knows nothing about keys or files.
import unicode
import ./chart { Adoption, Chart, Name, Person, PersonId }
import ./dates
import ./directory
import ./outline { Descent }
import ./sheet { Sheet }
import ./wording

// What the last action did, or why it was refused.
pub type Notice = done(Text) | refused(Text)

// Why the user is asked to choose a person.
pub type Purpose = find(Finding) | link(Linking)

// These choose among those who are on the chart, and the choice changes nothing on it.
pub type Finding = jump | duplicate_of(PersonId)

// These record a birth or an adoption, and may add a new person for it.
pub type Linking =
  | birth_parent_of(PersonId)
  | child_of(PersonId)
  // This follows `child_of`, since children with one parent each would all be of half blood.
  | second_parent(child: PersonId, first: PersonId)
  | adopter_of(PersonId, Adoption)

pub type Choice = existing(PersonId) | new_person(Name)

pub type Dialog =
  | choose(Purpose)
  | add
  | rename(PersonId)
  | dates(PersonId)
  | delete(PersonId)
  | merge(kept: PersonId, duplicate: PersonId)
  | unlink(PersonId)
  | help

// The fields of the dialog for dates, and why they were last refused.
pub data TypedDates { born: Text = "", died: Text = "", problem: Text? = none }

pub type App {
  // The state is copied for each key, and this keeps a large chart out of the copy.
  pub readonly sheet: Frozen<Sheet>,
  // This counts the edits.
  pub readonly revision: Int = 0,
  // The selected row of the outline.
  pub row: Size = 0,
  pub notice: Notice? = none,
  pub readonly dialog: Dialog? = none,
  // The dialog's text, and the people that it matches.
  pub typed: Text = "",
  pub readonly choices: List<Choice> = [],
  // The chosen row of the dialog's list. A name that's like someone's starts with none.
  pub highlighted: Size? = 0,
  pub typed_dates: TypedDates = TypedDates {},
}
  // A save is skipped if the revision is the same, so no edit may go uncounted.
  claim every method {
    @revision > old @revision
      or (@revision == old @revision and identical(@sheet.family, old @sheet.family))
  }

pub fn App.new(take family: Chart) -> App { App { sheet: Frozen.of(Sheet.new(family, none)) } }

// Returns none only if the chart is empty.
pub fn App.selected(self) -> PersonId? { @sheet.outline.rows.get(@row)?.person }

pub fn App.select(edit self, person: PersonId) { @row = @sheet.outline.rows_of(person)[0] }

// Goes to the next row that shows the selected person.
pub fn App.select_other_place(edit self) {
  rows = @sheet.outline.rows_of(@selected() else return)
  at = rows.find(@row) else panic("the selected row is one of its person's")
  @row = rows[(at + 1) % rows.size]
}

// Shows the heirs of this person. The selection stays, since the next edit is often their date.
pub fn App.pick(edit self, person: PersonId) {
  if @sheet.family.is_living(person) {
    @notice = :refused("{@sheet.family.name_of(person)} is living, and so has no heirs yet.")
    return
  }

  @sheet = Frozen.of(Sheet.new(copy @sheet.family, person))
}

// Goes through the heirs and then those to check. Returns the position among them all, or none if
// there's nobody.
pub fn App.select_next_heir(edit self) -> Size? {
  found = try @sheet.succession
  listed = found.heirs + found.to_check
  if listed.is_empty() { return none }
  next = if listed.find(try @selected()) is some(at) { (at + 1) % listed.size } else { 0 }
  @select(listed[next])
  next
}

pub fn App.open(edit self, dialog: Dialog) {
  @dialog = dialog
  @typed = if dialog is :rename(person) { @sheet.family.name_of(person) } else { "" }
  if directory.is_invisible(@typed) { @typed = "" }  // or it would stay, unseen, in the new name
  @highlighted = 0
  if dialog is :choose(purpose) { @search(purpose) }
  if dialog is :dates(person) {
    recorded = @sheet.family.people.at(person)
    @typed_dates = TypedDates {
      born: recorded.born?.text else "",
      died: recorded.died?.text else "",
    }
  }
}

pub fn App.close(edit self) {
  claim identical(@sheet, old @sheet) and @revision == old @revision

  @dialog = none
  @choices = []
}

// Lists the choices for the text that has been typed.
pub fn App.search(edit self, purpose: Purpose) {
  // No row starts out chosen for a link to a name that's like that of anyone on the chart.
  claim if purpose is :link(_) and @typed_name() is some(name) {
    @highlighted is none or every person: PersonId {
      not (@sheet.family.people.has(person)
        and directory.is_alike(name, @sheet.family.name_of(person)))
    }
  }

  @highlighted = 0
  match purpose {
    :find(finding) => {
      others = @sheet.directory.matches(@typed).filter(person => finding != :duplicate_of(person))
      @choices = existing(others)
    }
    :link(linking) => match @typed_name() {
      // Until a name is typed, Enter mustn't link whoever happens to come first on the chart.
      none => @choices = existing(@likely_links(linking))
      some(name) => {
        // A name can't settle whether someone on the chart is meant, or a new person.
        if @sheet.directory.has_namesake(name) { @highlighted = none }
        @choices = [Choice.new_person(name)] + existing(@sheet.directory.matches(name))
      }
    }
  }
}

fn existing(people: [PersonId]) -> List<Choice> { people.map(person => Choice.existing(person)) }

fn App.likely_links(self, linking: Linking) -> List<PersonId> {
  if linking is :second_parent(_, first) { @sheet.family.partners_of(first) } else { [] }
}

// Acts on the highlighted choice, if there is one.
pub fn App.choose(edit self, purpose: Purpose) {
  claim if old @highlighted is none { identical(self, old self) }

  // A jump only moves the selection, and choosing a duplicate only leads to the question.
  claim if purpose is :find(_) { identical(@sheet, old @sheet) }

  choice = @choices.get(@highlighted else return) else return
  @close()
  match (purpose, choice) {
    (:find(:jump), :existing(person)) => @select(person)
    (:find(:duplicate_of(kept)), :existing(duplicate)) => @open(:merge(kept, duplicate))
    (:find(_), :new_person(_)) => panic("only a link offers a new person")
    (:link(linking), _) => @link(linking, choice)
  }
}

// A refusal changes nothing on the chart, so it doesn't add the new person either.
fn App.link(edit self, linking: Linking, choice: Choice) {
  var family = copy @sheet.family
  chosen = match choice {
    :existing(person) => person
    :new_person(name) => family.add(Person { name })
  }

  match linking {
    :birth_parent_of(child) | :second_parent(child, _) => @record_birth(family, child, chosen)
    :adopter_of(child, kind) => @record_adoption(family, child, chosen, kind)
    :child_of(parent) => {
      @record_birth(family, chosen, parent)
      if @sheet.family.births.rights_of(chosen) == [parent] {
        @open(:choose(:link(:second_parent(chosen, parent))))
      }
    }
  } catch refusal {
    @notice = :refused(not_recorded(refusal.message))
  }
}

fn App.record_birth(edit self, take family: Chart, child: PersonId, parent: PersonId) {
  family.add_birth(child, parent)
  message = "{family.name_of(child)}: {wording.parentage(family, child)[0]}"
  @change_to(family, @selected(), message)
}

fn App.record_adoption(
  edit self,
  take family: Chart,
  child: PersonId,
  parent: PersonId,
  kind: Adoption,
) {
  family.add_adoption(child, parent, kind)
  effect = if family.is_fully_adopted(child) { "cut by a full adoption" } else { "kept" }
  message = "{family.name_of(parent)} adopts {family.name_of(child)}. Birth ties are {effect}."
  @change_to(family, child, message)
}

// Returns none if nothing visible has been typed. That can't be a rule of Name, since a saved chart
// with an invisible name has to open.
pub fn App.typed_name(self) -> Name? {
  if directory.is_invisible(@typed) { none } else { Name.of(unicode.trim(@typed)) }
}

pub fn App.add_person(edit self) {
  name = @typed_name() else return
  var family = copy @sheet.family
  person = family.add(Person { name })
  @change_to(family, person, "Added {name}.")
}

pub fn App.rename(edit self, person: PersonId) {
  name = @typed_name() else return
  var family = copy @sheet.family
  family.rename(person, name)
  @change_to(family, person, "Renamed {@sheet.family.name_of(person)} to {name}.")
}

// Records both of the typed dates, or else neither, and leaves the dialog open with the reason.
pub fn App.record_dates(edit self, person: PersonId) {
  born = dates.parse(@typed_dates.born) catch e { return @refuse_dates("the birth {e.message}") }
  died = dates.parse(@typed_dates.died) catch e { return @refuse_dates("the death {e.message}") }
  var family = copy @sheet.family
  family.set_dates(person, born, died) catch refusal { return @refuse_dates(refusal.message) }
  @change_to(family, person, "Recorded the dates of {@sheet.family.name_of(person)}.")
}

fn App.refuse_dates(edit self, reason: Str) { @typed_dates.problem = not_recorded(reason) }

fn not_recorded(reason: Str) -> Text { "Not recorded: {reason}." }

pub fn App.toggle_living(edit self, person: PersonId) {
  var family = copy @sheet.family
  is_living = not family.is_living(person)
  family.set_living(person, is_living) catch refusal {
    @notice = :refused(not_recorded(refusal.message))
    return
  }

  state = if is_living { "living" } else { "deceased" }
  @change_to(family, person, "Marked {@sheet.family.name_of(person)} as {state}.")
}

pub fn App.delete(edit self, person: PersonId) {
  var family = copy @sheet.family
  family.remove(person)
  @change_to(family, none, "Deleted {@sheet.family.name_of(person)}.")
}

pub fn App.merge(edit self, kept: PersonId, duplicate: PersonId) {
  claim if @revision == old @revision {
    identical(@sheet, old @sheet) and @row == old @row and @notice is some(:refused(_))
  } else {
    was_picked = (old @sheet).picked()
    @sheet.family.is_merge_of(old @sheet.family, kept, duplicate)
      and @sheet.picked() == if was_picked == duplicate { some(kept) } else { was_picked }
  }

  var family = copy @sheet.family
  family.merge(kept, duplicate) catch refusal {
    @notice = :refused("Not merged: {refusal.message}.")
    return @close()
  }

  message = "Merged {@sheet.family.name_of(duplicate)} into {family.name_of(kept)}."
  picked = if @sheet.picked() == duplicate { some(kept) } else { @sheet.picked() }
  @finish_edit(Sheet.new(family, picked), kept, message)
}

// Returns each birth and adoption of this child, with its parent.
pub fn App.links_of(self, child: PersonId) -> List<(Descent, PersonId)> {
  outline.origins(@sheet.family, child).flat_map(((descent, parents)) => {
    @sheet.family.by_name(parents).map(parent => (descent, parent))
  })
}

// Removes the highlighted one of `links_of`, if there is one.
pub fn App.unlink(edit self, child: PersonId) {
  (descent, parent) = @links_of(child).get(@highlighted else return) else return
  var family = copy @sheet.family
  match descent {
    :birth | :cut_birth => family.remove_birth(child, parent)
    :adoption(_) => family.remove_adoption(child, parent)
  }

  message = "Unlinked {family.name_of(child)} from {family.name_of(parent)}."
  @change_to(family, child, message)
}

// Finishes an edit that keeps the pick.
fn App.change_to(edit self, take family: Chart, selected: PersonId?, take message: Text) {
  @finish_edit(Sheet.new(family, @sheet.picked()), selected, message)
}

// Every edit ends here. With nobody to select, the selection stays as near as it can.
fn App.finish_edit(edit self, take sheet: Sheet, selected: PersonId?, take message: Text) {
  @sheet = Frozen.of(sheet)
  @revision += 1
  @row = min(@row, max(@sheet.outline.rows.size - 1, 0))
  if selected is some(person) and @selected() != person { @select(person) }
  @notice = :done(message)
  @close()
}
