fn date(text: Str) -> Date { parse(text) else panic("it's empty") }

expect parse("") is none

test "anything but a date is refused, with the reason" {
  before = each("", "<")
  malformed = each(
    "2020-3-5",
    "15/03/2020",
    "20200315",
    "999",
    "10000",
    "2020-",
    "-2020",
    "2020-03-15-01",
    "+202",
    "2020-+3",
    "2_20",
    " ",
    " 2020",
    "2020 ",
    "2020–03",
    "２０２０",
    "2020-03-15T10:00",
    ">2020",
    "<<2020",
  )

  expect parse("{before}{malformed}") fails Problem.bad_form
}

expect parse("<") fails Problem.bad_form
expect parse(each("0999", "0000", "<0999-12-31")) fails Problem.too_early

test "a month or a day that doesn't exist is refused" {
  text = each("2021-02-29", "1900-02-29", "2020-13", "2020-00", "2020-04-31", "2020-01-00")
  expect parse("{each("", "<")}{text}") fails Problem.not_on_calendar
}

fn month_length(year: Int, month: Int) -> Int {
  is_leap = year % 4 == 0 and (year % 100 != 0 or year % 400 == 0)
  [31, if is_leap { 29 } else { 28 }, 31, 30, 31, 30, 31, 31, 30, 31, 30, 31][month - 1]
}

fn expect_days(text: Str, first: Int, last: Int) {
  expect date(text).first == first and date(text).last == last and date(text).text == text
  before = date("<{text}")
  expect before.first is none and before.last == first - 1 and before.text == "<{text}"

  year = text[..4].to_int() else panic("it begins with its year")
  starts_the_year = text[4..] is "" | "-01" | "-01-01"
  expect date(text).year() == :during(year)
  expect before.year() == if starts_the_year { :before(year) } else { :during_or_before(year) }
}

test "every year, and the months and days of some, stand for the days that a calendar counts" {
  var day = date("1000-01-01").last
  for year in 1000..=9999 {
    new_year = day
    is_read_in_full = [1000, 1582, 1900, 1969, 1970, 2000, 2020, 2021, 9999].has(year)
    for month in 1..=12 {
      length = month_length(year, month)
      if is_read_in_full {
        text = "{year}-{month.zero_pad(2)}"
        expect_days(text, day, day + length - 1)
        for n in 0..length {
          expect_days("{text}-{(n + 1).zero_pad(2)}", day + n, day + n)
        }

        expect parse("{text}-{length + 1}") fails Problem.not_on_calendar
      }

      day += length
    }

    expect_days("{year}", new_year, day - 1)
  }
}

test "any text is refused, or kept as typed" (text: Text) {
  found = parse(text) catch _ { return }
  expect (found?.text else "") == text
}

fn is_by(text: Str, other: Str, days_after: i16) -> Answer {
  date(text).is_by(date(other), days_after)
}

test is_by {
  "2020-03-15", "2020-03-15", 0   => :yes
  "2020-03-16", "2020-03-15", 0   => :no
  "2020-03", "2020-03-15", 0      => :open
  "<2020-03-16", "2020-03-15", 0  => :yes
  "<2020-03-17", "2020-03-15", 0  => :open
  "2020", "2020", 0               => :open
  "1000", "<1000", 0              => :no
  "<1000", "<9999", 0             => :open
  "2021-01-09", "2020-03-15", 300 => :yes
  "2021-01-10", "2020-03-15", 300 => :no
  "9999-12-31", "9999-12-31", 300 => :yes
}
