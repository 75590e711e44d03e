// Types generated edits into the editor, and compares the whole chart with a plain model after
// each.
import ./families { Life, Link, Who, family_of, sample_dates, tangle, unknown_date, with_lives }
import ./screens { dating, down, escape }

// Everyone's name is P and their number, and each renaming adds an x.
type Action =
  | rename(Who)
  | toggle_living(Who)
  | date(Who, Life)
  | delete(Who)
  | pick(Who)
  | birth_parent(child: Who, parent: Who)
  | child(parent: Who, child: Who, second_parent: Who?)
  | adopt(child: Who, parent: Who, Adoption)
  | unlink(child: Who, nth: Who)
  | merge(kept: Who, duplicate: Who, is_confirmed: Bool)
  | cancel(Who, dialog: Cancelled)

type Cancelled = Int where 0 <= it < 9

// Links are keyed by the child and then the parent.
data Model {
  people: Map<Int, Person> = Map(),
  births: Set<(Int, Int)> = Set(),
  adoptions: Map<(Int, Int), Adoption> = Map(),
  picked: Int? = none,
}

fn number_of(family: Chart, person: PersonId) -> Int { Int(family.name_of(person)[1] - '0') }

fn model_of(app: App) -> Model {
  family = app.sheet.family
  var model = Model { picked: app.sheet.picked().map(person => number_of(family, person)) }
  for child in family.people.ids() {
    model.people[number_of(family, child)] = family.people.at(child)
    for parent in family.people.ids() {
      pair = (number_of(family, child), number_of(family, parent))
      if family.births.has(child, parent) { model.births.add(pair) }
      if family.adoptions.get(child, parent) is some(kind) { model.adoptions[pair] = kind }
    }
  }

  model
}

fn Model.name_of(self, who: Int) -> Text {
  if @people.get(who) is some(person) { person.name } else { "P{who}" }
}

// The keys that choose this person in a dialog. Someone who is on the chart takes an arrow.
fn Model.keys_for(self, who: Int) -> Text {
  "{@name_of(who)}{if @people.has(who) { down } else { "" }}\r"
}

fn Model.add_if_new(edit self, who: Int) {
  if not @people.has(who) {
    @people[who] = Person { name: Name("P{who}"), is_living: true }
  }
}

fn Model.descends(self, who: Int, ancestor: Int) -> Bool {
  who == ancestor or (@births.keys() + @adoptions.keys()).any(((child, parent)) => {
    child == who and @descends(parent, ancestor)
  })
}

fn Model.birth_parents(self, child: Int) -> List<Int> {
  @births.keys().filter(pair => pair.0 == child).map(pair => pair.1)
}

fn Model.add_birth(edit self, child: Int, parent: Int) {
  if @birth_parents(child).size == 2 or @descends(parent, child) { return }
  @add_if_new(child)
  @add_if_new(parent)
  @births.add((child, parent))
}

// The dialog lists births, then simple adoptions and then full ones, each by the parent's name.
fn Model.unlink(edit self, child: Int, nth: Int) {
  var links = @birth_parents(child).map(parent => (0, parent))
  for (adopted, parent), kind in @adoptions {
    if adopted == child {
      links.push((if kind is :simple { 1 } else { 2 }, parent))
    }
  }

  (group, parent) = links.sorted().first_items(nth + 1).last() else return
  if group == 0 {
    _ = @births.swap_remove((child, parent))
  } else {
    _ = @adoptions.swap_remove((child, parent))
  }
}

fn is_backwards(born: dates.Date?, died: dates.Date?) -> Bool {
  born?.first is some(earliest) and died?.last is some(latest) and latest < earliest
}

// Returns the keys, which end with Esc if the dates are to be refused.
fn Model.set_dates(edit self, who: Int, birth: Str, death: Str) -> Text {
  (born, died) = (dates.parse(birth), dates.parse(death))
  if is_backwards(born, died) { return dating(birth, death) + escape }

  @people[who] = Person { ..@people[who], born, died }
  if death != "" { @people[who].is_living = false }
  dating(birth, death)
}

fn renumbered(link: (Int, Int), from: Int, to: Int) -> (Int, Int) {
  (if link.0 == from { to } else { link.0 }, if link.1 == from { to } else { link.1 })
}

// Writes one number for the other everywhere. Returns none if that makes a chart that disagrees
// with itself, or can't be.
fn Model.merged(self, kept: Int, duplicate: Int) -> Model? {
  var after = Model { people: @people, picked: if @picked == duplicate { kept } else { @picked } }
  for link in @births { after.births.add(renumbered(link, duplicate, kept)) }
  for link, kind in @adoptions {
    if after.adoptions.get_or_insert(renumbered(link, duplicate, kept), kind) != kind {
      return none
    }
  }

  both = [@people[kept], @people[duplicate]]
  births = Set.of(both.filter_map(person => person.born.map(date => Text(date.text)))).keys()
  deaths = Set.of(both.filter_map(person => person.died.map(date => Text(date.text)))).keys()
  if births.size > 1 or deaths.size > 1 or after.birth_parents(kept).size > 2 { return none }
  (born, died) = (dates.parse(births.join("")), dates.parse(deaths.join("")))
  if is_backwards(born, died) or @descends(kept, duplicate) or @descends(duplicate, kept) {
    return none
  }

  _ = after.people.swap_remove(duplicate)
  is_living = both.all(person => person.is_living)
  after.people[kept] = Person { name: @people[kept].name, is_living, born, died }
  after
}

// Takes the action, and returns the keys that do the same in the editor. An action on someone who
// isn't on the chart adds them instead.
fn Model.apply(edit self, action: Action) -> Text {
  who = match action {
    :rename(who) | :toggle_living(who) | :delete(who) | :pick(who) => who
    :birth_parent(who, _) | :child(who, _, _) | :adopt(who, _, _) => who
    :date(who, _) | :unlink(who, _) | :merge(who, _, _) | :cancel(who, _) => who
  }

  if not @people.has(who) {
    @add_if_new(who)
    return "aP{who}\r"
  }

  jump = "/p{who}\r"
  keys: Text = match action {
    :rename(_) => {
      @people[who].name = Name("{@name_of(who)}x")
      "rx\r"
    }
    :date(_, life) => @set_dates(who, sample_dates[life.born], sample_dates[life.died])
    :toggle_living(_) if @people[who].died is not none => "l"
    :toggle_living(_) => {
      @people[who].is_living = not @people[who].is_living
      if @picked == who { @picked = none }
      "l"
    }
    :delete(_) => {
      _ = @people.swap_remove(who)
      @births.retain(pair => pair.0 != who and pair.1 != who)
      @adoptions.retain((pair, _) => pair.0 != who and pair.1 != who)
      if @picked == who { @picked = none }
      "dy"
    }
    :pick(_) => {
      if not @people[who].is_living { @picked = who }
      "\r"
    }
    :birth_parent(_, parent) => {
      chosen = @keys_for(parent)
      @add_birth(who, parent)
      "b{chosen}"
    }
    :child(_, child, second_parent) => {
      is_first_parent = @birth_parents(child).is_empty() and not @descends(who, child)
      chosen = @keys_for(child)
      @add_birth(child, who)
      answer: Text = if not is_first_parent {
        ""
      } else if second_parent is some(second) {
        other = @keys_for(second)
        @add_birth(child, second)
        other
      } else {
        escape
      }

      "c{chosen}{answer}"
    }
    :adopt(_, parent, kind) => {
      chosen = @keys_for(parent)
      if not @descends(parent, who) {
        @add_if_new(parent)
        @adoptions[(who, parent)] = kind
      }

      "{if kind is :simple { "s" } else { "f" }}{chosen}"
    }
    :unlink(_, nth) => {
      has_links = (@births.keys() + @adoptions.keys()).any(pair => pair.0 == who)
      @unlink(who, nth)
      "u{down.repeat(nth)}\r{if has_links { "" } else { escape }}"
    }
    // Nobody is listed, so Enter leaves the list open.
    :merge(_, duplicate, _) if duplicate == who or not @people.has(duplicate) =>
      "mp{duplicate}\r{escape}"
    :merge(_, duplicate, is_confirmed) => {
      if is_confirmed and @merged(who, duplicate) is some(after) { self = after }
      "mp{duplicate}\r{if is_confirmed { "y" } else { escape }}"
    }
    :cancel(_, dialog) => "{["a", "r", "d", "b", "c", "f", "u", "e", "m"][dialog]}P9{escape}"
  }

  jump + keys
}

fn check_against_model(family: Chart, actions: [Action]) {
  var screen = screens.open(family)
  var model = model_of(screen.app)
  for action in actions {
    _ = screen.press(model.apply(action))
    expect model_of(screen.app) == model
    expect screen.app.sheet.family.people.size() == model.people.size and screen.app.dialog is none
  }
}

test "each key changes just what the model does" (
  links: [Link; 10],
  living: [Bool; 7],
  actions: [Action; 12],
) {
  check_against_model(tangle(links, living), actions)
}

test "it does on a chart with dates too" (
  links: [Link; 10],
  living: [Bool; 7],
  lives: [Life; 7],
  actions: [Action; 12],
) {
  check_against_model(with_lives(tangle(links, living), lives), actions)
}

// Most generated dates differ, so only two people get theirs, and only one date each.
test "merging everyone into one person, in turn, does just what the model does" (
  links: [Link; 10],
  living: [Bool; 7],
  life: Life,
  kept: Who,
  picked: Who,
) {
  dated: List<Action> = [
    :date(0, Life { ..life, died: unknown_date }),
    :date(1, Life { ..life, born: unknown_date }),
  ]
  merges = List.filled_by(7, duplicate => Action.merge(kept, Who(duplicate), true))
  check_against_model(tangle(links, living), dated + [Action.pick(picked)] + merges)
}

test "correcting the name of a deceased sibling doesn't make them an heir" {
  var screen = screens.open(family_of("Ann† born Mum; Bo† born Mum"))
  expect screen.press("/ann\r\r/bo\rrb\r").contains("Bob †")
  expect screen.press("").contains("No living collateral relative.")
}

test "a parent's birth and adoption of one child are unlinked one at a time" {
  family = tangle([:birth(0, 1), :adoption(0, 1, each(Adoption.all))], [true; 7])
  check_against_model(family, [:unlink(0, each(0, 1)), :unlink(0, 0)])
}
