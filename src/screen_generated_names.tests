// Types generated names into the editor, each in one of the many ways that it can be written.
import ./app { Dialog }
import ./chart { Chart, Name, Person }
import ./families { family_of }
import ./screens { Screen, down, escape, up }

// Each row is one word: its bare letters and digits, and then three ways to write it. The rows are
// few and similar, so that generated names often resemble each other.
const spellings: List<(Str, List<Str>)> = [
  ("ana", ["Ana", "ANA", "An\u{ad}a"]),
  ("bel", ["Bel", "bel", "BEL"]),
  ("anabel", ["Anabel", "anabel", "Anabel\u{200b}"]),
  ("anabel", ["Ana-Bel", "ana-bel", "ANA-BEL"]),
  ("lopez", ["López", "LÓPEZ", "Lo\u{301}pez"]),
  ("lopez", ["Lopez", "LOPEZ", "\u{200e}Lopez"]),
  ("lopez2", ["Lopez2", "LOPEZ2", "lopez2"]),
  ("strauss", ["Strauß", "STRAUSS", "STRAUẞ"]),
  ("nikos", ["Νίκος", "ΝΊΚΟΣ", "νίκος"]),
  ("nikos", ["Νικος.", "ΝΙΚΟΣ.", "νικος."]),
  ("darc", ["d'Arc", "D'ARC", "d'arc"]),
  ("darc", ["d’Arc", "D’ARC", "d’arc"]),
]

const gaps: List<Str> = [" ", "  ", "\u{a0}", "\u{3000}", " \u{200b} "]

type Word = Int where 0 <= it < 12
type Spelling = Int where 0 <= it < 3
type Gap = Int where 0 <= it < 5

// Two names are the same if they have the same words in the same order, however they're written.
data Words { first: Word, second: Word?, third: Word? }

fn Words.list(self) -> List<Word> { [some(@first), @second, @third].filter_map(word => word) }

// Two names are alike if these are equal.
fn Words.letters(self) -> Text { @list().map(word => spellings[word].0).join("") }

type Writing = [(Spelling, Gap); 3]

fn written(name: Words, writing: Writing) -> Text {
  var text = ""
  for at, word in name.list() {
    (spelling, gap) = writing[at]
    text.add("{spellings[word].1[spelling]}{gaps[gap]}")
  }

  text
}

// These people come first on the chart, in this order, and then Kid. Nobody is related.
fn chart_of(people: [(Words, Writing)]) -> Chart {
  var family = Chart.new()
  for (name, writing) in people {
    _ = family.add(Person { name: Name(written(name, writing)) })
  }

  _ = family.add(Person { name: "Kid" })
  family
}

// Gives one of the people a name that's like this one, and in some runs another the same name.
fn with_lookalike(people: [(Words, Writing)], name: Words) -> List<(Words, Writing)> {
  lookalike = Words {
    first: twin_of(name.first),
    second: name.second.map(word => twin_of(word)),
    third: name.third,
  }

  var all = copy people
  all[1].0 = lookalike
  if each(true, false) { all[3].0 = name }
  all
}

fn twin_of(word: Word) -> Word {
  Word(spellings.find_last_where(row => row.0 == spellings[word].0) else panic("it has a row"))
}

// Asks for a child of Kid's, a birth parent, an adopter or the other parent of a new child. Then
// types the name, and leaves Enter to the caller.
fn ask(people: [(Words, Writing)], typed: Str) -> Screen {
  var screen = screens.open(chart_of(people))
  _ = screen.press("/kid\r{each("b", "c", "s", "f", "cTot\r")}{typed}")
  screen
}

// Presses the keys, and returns the position of whoever they link. A new person has none.
fn linked_by(edit screen: Screen, keys: Str) -> Int? {
  before = copy screen.app.sheet.family
  _ = screen.press("{keys}{escape}")
  family = screen.app.sheet.family
  linked = family.people.ids().filter(person => {
    (family.has_recorded_parents(person) or family.has_recorded_children(person))
      and family.name_of(person) is not ("Kid" | "Tot")
  })

  [person] = linked else panic("it linked one person")
  is_new = not before.people.has(person)
  expect family.people.size() == before.people.size() + if is_new { 1 } else { 0 }
  if is_new { none } else { family.people.position_of(person) }
}

// Checks that the people listed from `start` on are those of the same name, then those whose name
// is only alike, and then nobody who is either. Returns the position of the first.
fn first_listed(screen: Screen, start: Int, people: [(Words, Writing)], name: Words) -> Int {
  listed = screen.app.choices[start..].map(choice => {
    :existing(person) = choice else panic("only the first row is a new person")
    screen.app.sheet.family.people.position_of(person)
  })

  distances = people.map(((other, _)) => {
    if other.list() == name.list() { 0 } else if other.letters() == name.letters() { 1 } else { 2 }
  })

  shown = listed.map(at => distances.get(at) else 2)
  expect shown.is_sorted() and Set.of(listed).size == listed.size
  expect shown.count(distance => distance < 2) == distances.count(distance => distance < 2)
  listed[0]
}

test "a name that's like someone's links or adds nobody until an arrow has chosen" (
  others: [(Words, Writing); 6],
  name: Words,
  writing: Writing,
) {
  set_time_limit(120s)
  people = with_lookalike(others, name)
  var screen = ask(people, written(name, writing))
  before = screen.saved()
  _ = screen.press("\r\r")
  expect screen.saved() == before

  first = first_listed(screen, 1, people, name)
  (arrow, expected) = each<(Str, Int?)>((down, first), (up, none))
  expect linked_by(edit screen, "{arrow}\r") == expected
}

// `retype` changes the text, and changes it back.
type Step = up | down | retype | left | home | tab | page_down

table keys_of(step: Step) -> Str {
  :up        => up
  :down      => down
  :retype    => "x\x7f"
  :left      => "\x1b[D"
  :home      => "\x1b[H"
  :tab       => "\t"
  :page_down => "\x1b[6~"
}

test "Enter takes a namesake only if an arrow came after the last change to the text" (
  steps: [Step; 5],
) {
  name = Words { first: 4, second: none, third: none }
  var screen = ask([(name, [(0, 0); 3])], "Lopez"), has_chosen = false
  for step in steps {
    _ = screen.press(keys_of(step))
    if step is :up | :down | :retype { has_chosen = step is not :retype }
  }

  before = screen.app.revision
  _ = screen.press("\r")
  expect (screen.app.revision > before) == has_chosen
}

test "any other name links a new person" (
  people: [(Words, Writing); 6],
  name: Words,
  writing: Writing,
) {
  set_time_limit(120s)
  others = people.filter(person => person.0.letters() != name.letters())
  var screen = ask(others, written(name, writing))
  expect linked_by(edit screen, "\r") is none
}

test "the jump lists alike names first, and Enter goes to the first of them" (
  others: [(Words, Writing); 6],
  name: Words,
  writing: Writing,
) {
  set_time_limit(120s)
  people = with_lookalike(others, name)
  var screen = screens.open(chart_of(people))
  _ = screen.press("/{written(name, writing)}")
  first = first_listed(screen, 0, people, name)
  _ = screen.press("\r")
  expect screen.app.selected() == screen.app.sheet.family.people.id_at(first)
}

test "someone's whole name jumps to a person of that name, whoever else is on the chart" (
  people: [(Words, Writing); 12],
  writing: Writing,
) {
  var screen = screens.open(chart_of(people))
  for (name, _) in people {
    _ = screen.press("/{written(name, writing)}\r")
    selected = screen.app.selected() else panic("the chart isn't empty")
    expect people[screen.app.sheet.family.people.position_of(selected)].0.list() == name.list()
  }
}

// Spaces, joiners, direction marks, fillers, selectors, tags, controls and the blank braille cell.
const unseen = " \u{a0}\u{3000}\u{ad}\u{34f}\u{200b}\u{200d}\u{200e}\u{202e}\u{2060}\u{feff}"
  + "\u{115f}\u{3164}\u{fe0f}\u{e0041}\u{fff9}\u{7}\u{9b}\u{2800}"

// Pastes the text into the dialog that these keys open, presses Enter, and returns what came of it.
fn outcome(keys: Str, pasted: Str) -> (Text, Dialog?, Text) {
  var screen = screens.open(family_of("Bo born Ann Cy"))
  _ = screen.press("{keys}\x1b[200~{pasted}\x1b[201~\r")
  (screen.saved(), screen.app.dialog, screen.selected_name())
}

test "a name that can't be seen does just what spaces do, in every dialog" (picks: List<u8>) {
  characters = unseen.char_list()
  var pasted = ""
  for pick in picks.first_items(4) { pasted.push_char(characters[pick % characters.size]) }
  keys = each("a", "r\x15", "b", "c", "s", "f", "m", "cTot\r", "/cy\r/")
  expect outcome(keys, pasted) == outcome(keys, "  ")
}
