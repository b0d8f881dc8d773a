fn date(text: Str) -> Published { parse(text) else panic("that isn't a date") }

test "a date is a year, a month or a day" {
  expect date("1843").as_cited() == "1843"
  expect date("1843-12").as_cited() == "Dec 1843"
  expect date("1843-01-21").as_cited() == "21 Jan 1843"
}

expect parse(each("", "843", "18430", "-843", "1843-", "1843-13", "1843-02-29", "May")) is none

test "a date reads back as it's typed" (published: Published) {
  expect parse(published.as_typed()) == published
}

test "dates are in order when their spans don't overlap" {
  (earlier, later) = each(("1842", "1843-01-01"), ("1843-04", "1843-05"), ("1843-12-31", "1844"))
  expect date(earlier).is_before(date(later))
  expect not date(later).is_before(date(earlier))
}

test "dates whose spans overlap are tied" {
  (one, other) = each(("1843", "1843"), ("1843", "1843-12-31"), ("1843-05", "1843-05-01"))
  expect not date(one).is_before(date(other))
  expect not date(other).is_before(date(one))
}
