import ./dates
import ./names { Spelling, Standing }
import ./specimens { SpecimenId }

fn name(id: Int, date: Str, standing: Standing = :ordinary) -> Name {
  Name {
    id: NameId(id),
    type_specimen: SpecimenId(id),
    spelling: Spelling { genus: "Velmora" },
    author: "Ashby",
    date: dates.parse(date) else panic("that isn't a date"),
    standing,
  }
}

fn choice(chosen: Int, over: Int) -> Choice {
  Choice { chosen: NameId(chosen), over: NameId(over) }
}

expect decide([], []) == :no_candidate

test "the oldest name wins, wherever it's listed" {
  (oldest, middle, newest) = (name(2, "1790"), name(1, "1850"), name(3, "9999"))
  expect decide([middle, oldest, newest], []) == :won_by(oldest)
  expect decide([newest, middle, oldest], []) == :won_by(oldest)
}

test "a protected name beats an older one, and the older of two protected names wins" {
  (oldest, kept, later) =
    (name(1, "1790"), name(2, "1850", :protected), name(3, "1900", :protected))
  expect decide([oldest, later], []) == :won_by(later)
  expect decide([oldest, later, kept], []) == :won_by(kept)
}

test "a tie waits for a choice" {
  (one, other, later) = (name(1, "1843"), name(2, "1843"), name(3, "1900"))
  expect decide([one, other, later], []) == :tied([one, other])
  expect decide([one, other, later], [choice(2, 1)]) == :won_by(other)
}

test "a tie between two names that both lose needs no choice" {
  oldest = name(3, "1800")
  expect decide([name(1, "1843"), name(2, "1843"), oldest], []) == :won_by(oldest)
}

test "a third name of the same date opens the tie again" {
  (one, two, three) = (name(1, "1843"), name(2, "1843"), name(3, "1843"))
  expect decide([one, two, three], [choice(1, 2)]) == :tied([one, two, three])
}

test "a choice can't overturn the dates" {
  (older, newer) = (name(1, "1843"), name(2, "1844"))
  expect decide([older, newer], [choice(2, 1)]) == :won_by(older)
}

test "a bare year ties with the earliest month that's known in it" {
  (year, march, may) = (name(1, "1843"), name(2, "1843-03"), name(3, "1843-05"))
  expect decide([may, march], []) == :won_by(march)
  expect decide([year, may, march], []) == :tied([year, march])
}

test "a name that has lost a choice doesn't win unasked, even if a third beats the one it lost to" {
  (year, march, may) = (name(1, "1843"), name(2, "1843-03"), name(3, "1843-05"))
  expect decide([year, march, may], [choice(1, 2)]) == :won_by(year)
  expect decide([year, march, may], [choice(1, 2), choice(3, 1)]) == :tied([year, march])
  expect decide([year, march, may], [choice(2, 1), choice(3, 1)]) == :won_by(march)
  expect decide([year, march], [choice(1, 2), choice(3, 1)]) == :won_by(year)
}
