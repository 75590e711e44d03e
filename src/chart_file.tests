import ./families { Life, Link, family_of, tangle, with_dates, with_lives }

// Everything on a chart, by position, since ids may change.
fn contents(family: Chart) -> (List<Person>, List<(Bool, Adoption?)>) {
  ids = family.people.ids()
  links = ids.flat_map(child => {
    ids.map(parent => (family.births.has(child, parent), family.adoptions.get(child, parent)))
  })

  (family.people.values, links)
}

test "a chart reads back as it was" (
  links: [Link; 12],
  living: [Bool; 7],
  lives: [Life; 7],
  name: Name,
  removed: u8,
) {
  var family = with_lives(tangle(links, living), lives)
  family.remove(family.people.id_at(removed % 7))
  _ = family.add(Person { name })
  expect contents(decode(encode(family))) == contents(family)
}

test "the format" {
  saved = `
    {"people":[
    {"id":70,"name":"Ann","is_living":false,"born_to":[-2],"adoptions":[{"by":5,"kind":"full"}]},
    {"id":-2,"name":"Mum","is_living":true},
    {"id":5,"name":"Eve","is_living":true}]}
    `
  expect contents(decode(saved)) == contents(family_of("Ann† born Mum; Ann full Eve"))
}

// Four people, of whom the first has these fields too.
fn four_people(fields: Str) -> Text {
  others = [2, 3, 4].map(id => `{"name":"B","is_living":true,"id":` + "{id}}").join(",")
  `{"people":[{"name":"A","is_living":true,` + "{fields}},{others}]}"
}

test "a file that breaks a rule is refused" {
  expect decode(four_people(`"id":2`)) fails Damage.repeated_id(2)
  expect decode(four_people(`"id":1,"born_to":[9]`)) fails Damage.unknown_id(9)
  expect decode(four_people(`"id":1,"born_to":[1]`)) fails Damage.refused(1, :own_ancestor)
  expect decode(four_people(`"id":1,"born_to":[2,3,4]`)) fails Damage.refused(1, :third_parent)

  twice = `"id":1,"adoptions":[{"by":2,"kind":"full"},{"by":2,"kind":"simple"}]`
  expect decode(four_people(twice)) fails Damage.refused(1, :already_recorded)
}

expect "{Damage.refused(1, :third_parent)}" == "person 1: a child has at most two birth parents"

test "a misspelled field, a blank name and other JSON are refused" {
  expect decode(four_people(`"id":1,"adoption":[]`)) fails json.Error { .. }
  expect decode(four_people(`"id":1`).replace(`"A"`, `" "`)) fails json.Error { .. }
  expect decode(each("", "\{}", "[]")) fails json.Error { .. }
}

fn ann_with(fields: Str) -> Text { `{"people":[{"id":1,"name":"Ann",` + "{fields}}]}" }

test "dates are saved as typed, and unknown ones are left out" {
  family = with_dates(family_of("Ann"), "Ann 1950-02..<2020")
  saved = ann_with(`"is_living":false,"born":"1950-02","died":"<2020"`)
  expect contents(decode(saved)) == contents(family)
  expect encode(family).contains(`"born": "1950-02"`) and encode(family).contains(`"died": "<2020"`)

  undated = decode(ann_with(`"is_living":true,"born":"","died":""`))
  expect contents(undated) == contents(family_of("Ann"))
  expect not encode(undated).contains(`"born"`) and not encode(undated).contains(`"died"`)
}

test "a file whose dates break a rule is refused" {
  expect decode(ann_with(`"is_living":true,"died":"2020"`)) fails Damage.refused(
    1,
    :living_but_died,
  )
  backward = `"is_living":false,"born":"1990-05","died":"<1990-05"`
  expect decode(ann_with(backward)) fails Damage.refused(1, :died_before_birth)

  field = `"is_living":false,` + each(`"born"`, `"died"`)
  expect decode(ann_with(field + `:"2021-02-29"`)) fails Damage.bad_date(1, :not_on_calendar)
  expect decode(ann_with(field + ":2021")) fails json.Error { .. }
}

expect "{Damage.bad_date(1, :not_on_calendar)}" == "person 1: a date isn't on the calendar"
