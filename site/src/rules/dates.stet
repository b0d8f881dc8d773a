// The date on which a name was published. Old books often give only a year or a month, so a date is
// a span of days, and two dates whose spans overlap can't be put in order.
import json { Json }
import time

pub type Year = Int where 0 <= it <= 9999
pub type Month = Int where 1 <= it <= 12
pub type Published = in_year(Year) | in_month(Year, Month) | on_day(time.Date)
pub Published is Json

const month_names: List<Text> = [
  "Jan", "Feb", "Mar", "Apr", "May", "Jun", "Jul", "Aug", "Sep", "Oct", "Nov", "Dec",
]

// The start of the span, as a number that sorts as the calendar does, such as 18430501.
pub fn Published.earliest(self) -> Int {
  match self {
    :in_year(year) => day_key(year, 1, 1)
    :in_month(year, month) => day_key(year, month, 1)
    :on_day(date) => day_key(date.year, date.month, date.day)
  }
}

fn Published.latest(self) -> Int {
  match self {
    :in_year(year) => day_key(year, 12, 31)
    :in_month(year, month) => day_key(year, month, 31)
    :on_day(date) => day_key(date.year, date.month, date.day)
  }
}

fn day_key(year: Int, month: Int, day: Int) -> Int { year * 10_000 + month * 100 + day }

// Whether a name with this date may have come out on that day.
pub spec fn Published.covers(self, day: time.Date) -> Bool {
  match self {
    :in_year(year) => day.year == year
    :in_month(year, month) => day.year == year and day.month == month
    :on_day(date) => day == date
  }
}

pub spec fn Published.overlaps(self, other: Published) -> Bool {
  any day: time.Date { @covers(day) and other.covers(day) }
}

// Whether this date is the earlier one, whichever days the two really stand for.
pub fn Published.is_before(self, other: Published) -> Bool {
  claim if result { @earliest() < other.earliest() }

  @latest() < other.earliest()
}

pub proof fn order_follows_the_calendar(one: Published, other: Published) {
  claim one.is_before(other) == every a: time.Date {
    every b: time.Date {
      if one.covers(a) and other.covers(b) { a < b }
    }
  }

  prove one.covers(one.last_day()) and other.covers(other.first_day())
}

pub proof fn only_overlapping_dates_are_level(one: Published, other: Published) {
  claim one.overlaps(other) == not (one.is_before(other) or other.is_before(one))

  prove if not (one.is_before(other) or other.is_before(one)) {
    one.covers(other.first_day()) or other.covers(one.first_day())
  }
}

spec fn Published.first_day(self) -> time.Date {
  match self {
    :in_year(year) => time.Date { year, month: 1, day: 1 }
    :in_month(year, month) => time.Date { year, month, day: 1 }
    :on_day(date) => date
  }
}

spec fn Published.last_day(self) -> time.Date {
  match self {
    :in_year(year) => time.Date { year, month: 12, day: 31 }
    :in_month(year, month) => time.Date { year, month, day: time.days_in_month(year, month) }
    :on_day(date) => date
  }
}

// Reads "1843", "1843-05" or "1843-05-21".
pub fn parse(text: Str) -> Published? {
  if time.Date.parse(text) is some(date) { return :on_day(date) }
  (year_text, rest) = text.cut('-')
  year = try Year.of(try digits(year_text, 4))
  month_text = rest else return :in_year(year)
  :in_month(year, try Month.of(try digits(month_text, 2)))
}

fn digits(text: Str, count: Int) -> Int? {
  if text.size == count { text.parse_digits(10) } else { none }
}

// The date as `parse` reads it.
pub fn Published.as_typed(self) -> Text {
  match self {
    :in_year(year) => year.zero_pad(4)
    :in_month(year, month) => "{year.zero_pad(4)}-{month.zero_pad(2)}"
    :on_day(date) => "{date}"
  }
}

// The date as a citation gives it, such as "21 May 1843".
pub fn Published.as_cited(self) -> Text {
  match self {
    :in_year(year) => "{year}"
    :in_month(year, month) => "{month_names[month - 1]} {year}"
    :on_day(date) => "{date.day} {month_names[date.month - 1]} {date.year}"
  }
}
