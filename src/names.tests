// Types generated names into the editor, each in one of the many ways that it can be written.
import ./chart { Chart, Name, Person }
import ./screens { escape }

// Each row is one word. The rows are few and alike, so that generated names often resemble each
// other.
const spellings: List<List<Str>> = [
  ["Ana", "ANA", "An\u{ad}a"],
  ["Anabel", "anabel", "Anabel\u{200b}"],
  ["López", "LÓPEZ", "Lo\u{301}pez"],
  ["Lopez", "LOPEZ", "\u{200e}Lopez"],
  ["Strauß", "STRAUSS", "STRAUẞ"],
  ["Νίκος", "ΝΊΚΟΣ", "νίκος"],
]

const gaps: List<Str> = [" ", "  ", "\u{a0}", "\u{3000}", " \u{200b} "]

type Word = Int where 0 <= it < 6
type Spelling = Int where 0 <= it < 3
type Gap = Int where 0 <= it < 5

// Two names are the same if they have the same words in the same order, however they're written.
data Words { first: Word, second: Word?, third: Word? }

fn Words.list(self) -> List<Word> { [some(@first), @second, @third].filter_map(word => word) }

type Writing = [(Spelling, Gap); 3]

fn written(name: Words, writing: Writing) -> Text {
  var text = ""
  for at, word in name.list() {
    (spelling, gap) = writing[at]
    text.add("{spellings[word][spelling]}{gaps[gap]}")
  }

  text
}

// These people come first on the chart, in this order, and then Kid. Nobody is related.
fn chart_of(people: [(Words, Writing)]) -> Chart {
  var family = Chart.new()
  for (name, writing) in people {
    _ = family.add(Person { name: Name(written(name, writing)) })
  }

  _ = family.add(Person { name: "Kid" })
  family
}

// Types the name as Kid's parent or child, and returns the position of whoever was linked.
fn linked_by(people: [(Words, Writing)], typed: Str) -> Int {
  var screen = screens.open(chart_of(people))
  _ = screen.press("/kid\r{each("b", "c", "s", "f")}{typed}\r{escape}")
  family = screen.app.sheet.family
  kid = family.people.id_at(people.size)
  [linked] = (family.parents_of(kid) + family.children_of(kid)) else panic("it made one link")
  family.people.position_of(linked)
}

test "someone's whole name links a person of that name, however either is written" (
  people: [(Words, Writing); 6],
  writing: Writing,
) {
  name = people[3].0
  expect people.get(linked_by(people, written(name, writing)))?.0.list() == name.list()
}

test "any other name links a new person" (
  people: [(Words, Writing); 6],
  name: Words,
  writing: Writing,
) {
  others = people.filter(person => person.0.list() != name.list())
  expect linked_by(others, written(name, writing)) == others.size + 1
}

test "someone's whole name jumps to a person of that name, whoever else is on the chart" (
  people: [(Words, Writing); 12],
  writing: Writing,
) {
  var screen = screens.open(chart_of(people))
  for (name, _) in people {
    _ = screen.press("/{written(name, writing)}\r")
    selected = screen.app.selected() else panic("the chart isn't empty")
    expect people[screen.app.sheet.family.people.position_of(selected)].0.list() == name.list()
  }
}
