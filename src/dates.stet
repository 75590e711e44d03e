// A date as the records give it, which may stand for any one of many days.
import time

const first_year = 1000

// Days are counted from 1970. A date with `<` has no first day.
pub type Date {
  pub readonly text: Text,
  pub readonly first: time.DayNumber?,
  pub readonly last: time.DayNumber,
}
  claim if @first is some(day) { day <= @last }

pub spec fn Date.allows(self, day: Int) -> Bool {
  day <= @last and if @first is some(first) { first <= day } else { true }
}

// Returns the first day of this date, or if it has none, one that's no later than the given day.
pub spec fn Date.early_day(self, limit: Int) -> Int {
  claim @allows(result)

  if @first is some(first) { first } else { min(@last, limit) }
}

pub fn Date.is_one_day(self) -> Bool { @first == @last }

// What's left of a date without its month and its day.
pub type Year = during(Int) | before(Int) | during_or_before(Int)

pub fn Date.year(self) -> Year {
  last = time.Date.from_day_number(@last)
  if @first is not none { return :during(last.year) }

  // A day before March 2020 may still be in 2020.
  if last.month == 12 and last.day == 31 {
    :before(last.year + 1)
  } else {
    :during_or_before(last.year)
  }
}

// Each message follows the words for a date, such as "the birth".
pub table Problem | message: Str {
  bad_form        | "has to be just YYYY, YYYY-MM or YYYY-MM-DD"
  too_early       | "has to be in a year from 1000 to 9999"
  not_on_calendar | "isn't on the calendar"
}

// Returns none for an empty text, which is an unknown date.
pub fn parse(text: Str) -> Date? {
  claim if succeeds {
    if result is some(date) { date.text == text } else { text.is_empty() }
  }

  if text.is_empty() { return none }
  (start, end) = period(text.trim_prefix("<"))
  if start.year < first_year { fail Problem.too_early }
  if text.starts_with("<") {
    return Date { text, first: none, last: start.day_number() - 1 }
  }

  Date { text, first: start.day_number(), last: end.day_number() }
}

// Returns the first and the last day of a year, a month or a day.
fn period(text: Str) -> (time.Date, time.Date) {
  match text.split('-').list() {
    [year] => (day_of(year, "01", "01"), day_of(year, "12", "31"))
    [year, month] => {
      start = day_of(year, month, "01")
      (start, start.year_month().last_day())
    }
    [year, month, day] => (day_of(year, month, day), day_of(year, month, day))
    else => fail Problem.bad_form
  }
}

fn day_of(year: Str, month: Str, day: Str) -> time.Date {
  time.Date.of(number(year, 4), number(month, 2), number(day, 2)) else fail Problem.not_on_calendar
}

fn number(digits: Str, size: Size) -> Int {
  if digits.size != size { fail Problem.bad_form }
  Int(digits.parse_digits(10) else fail Problem.bad_form)
}

// An answer is open if the dates allow either.
pub type Answer = yes | no | open

// Whether this date comes no more than so many days after the other. Any time before it will do.
pub fn Date.is_by(self, other: Date, days_after: i16 = 0) -> Answer {
  claim (result is :yes) == every day: Int {
    every other_day: Int {
      if @allows(day) and other.allows(other_day) { day <= other_day + days_after }
    }
  }

  claim (result is :no) == every day: Int {
    every other_day: Int {
      if @allows(day) and other.allows(other_day) { day > other_day + days_after }
    }
  }

  // The days that are furthest apart, one way and then the other, settle it.
  prove @allows(@last) and other.allows(other.early_day(@last - days_after - 1))
  prove @allows(@early_day(other.last + days_after)) and other.allows(other.last)
  if other.first is some(first) and @last <= first + days_after { return :yes }
  if @first is some(first) and first > other.last + days_after { return :no }
  :open
}
