// Finds people by their name, or by part of it.
import unicode
import extra/fuzzy
import ./chart { Chart, PersonId }

const blank_braille = '\u{2800}'

// Everyone in alphabetical order, and the key and the letters of each one's name.
pub type Directory { people: List<PersonId>, keys: List<Text>, letters: List<Text> }

pub spec fn is_alike(name: Str, other: Str) -> Bool {
  letters_of(key_of(name)) == letters_of(key_of(other))
}

pub fn Directory.new(family: Chart) -> Directory {
  claim result.covers(family)

  people = family.by_name(family.people.ids())
  keys = people.map(person => key_of(family.name_of(person)))
  Directory { letters: keys.map(key => letters_of(key)), keys, people }
}

// Whether everyone on the chart can be found by the letters of their name.
pub spec fn Directory.covers(self, family: Chart) -> Bool {
  every person: PersonId {
    not family.people.has(person) or @letters.has(letters_of(key_of(family.name_of(person))))
  }
}

// Whether a name has nothing but spaces and invisible characters.
pub fn is_invisible(name: Str) -> Bool {
  key_of(name).char_list().all(c => {
    c == ' ' or c == blank_braille or unicode.category(c) is :control | :format
  })
}

// Two names are the same if they differ only in case, in spacing or in characters that can't be
// seen. Accents count.
fn key_of(name: Str) -> Text {
  var visible = ""
  for c in name.chars {
    if not unicode.is_default_ignorable(c) { visible.push_char(c) }
  }

  unicode.name_key(unicode.words(visible).join(" "))
}

// Two names are alike if their keys have the same letters and digits, whatever their accents.
// `text_search.fold` won't do here, since it also respells letters, such as ø as o.
fn letters_of(key: Str) -> Text {
  var letters = ""
  for c in unicode.nfkd(key).chars {
    // The Turkish ı only meets its capital, I, in upper case.
    if is_letter_or_digit(c) { letters.push_char(unicode.upper_char(c)) }
  }

  letters
}

fn is_letter_or_digit(c: Char) -> Bool {
  match unicode.category(c) {
    :uppercase_letter | :lowercase_letter | :titlecase_letter | :other_letter => true
    :modifier_letter => c is not 'ʹ'..='ʿ'  // These are typed as apostrophes.
    :spacing_mark => true  // Such a mark isn't an accent, but a vowel, as in Hindi.
    :decimal_number | :letter_number | :other_number => true
    else => false
  }
}

// Whether anyone's whole name is like this one.
pub fn Directory.has_namesake(self, name: Str) -> Bool { @letters.has(letters_of(key_of(name))) }

// Returns those who have this name, then those whose name is like it, and then everyone else whose
// name has the typed letters in order, with the best match first.
pub fn Directory.matches(self, typed: Str) -> List<PersonId> {
  if is_invisible(typed) { return @people }
  key = key_of(typed)
  letters = letters_of(key)
  var alike = List<Size>()
  for at, other in @letters {
    if other == letters { alike.push(at) }
  }

  ranked = fuzzy.query(key).best_match_indexes(@keys, @keys.size)
  others = ranked.filter(at => @letters[at] != letters)
  (alike.sorted_by(at => @keys[at] != key) + others).map(at => @people[at])
}
