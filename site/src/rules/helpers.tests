// Short ways to build a revision in a test, by labels and spellings in place of ids.
import ./dates
import ./names { Citation, Name, Spelling, Standing }
import ./revision { Revision }
import ./specimens { Sheet, SpecimenId }

pub fn citation(spelling: Str, date: Str, standing: Standing = :ordinary) -> Citation {
  Citation {
    spelling: Spelling.parse(spelling) else panic("that isn't a name"),
    author: "Ashby",
    date: dates.parse(date) else panic("that isn't a date"),
    standing,
  }
}

pub fn with_sheets(labels: [Str]) -> Revision {
  var made = Revision()
  for label in labels { _ = made.add_specimen(Sheet { label }) }
  made
}

pub fn sheet_id(revision: Revision, label: Str) -> SpecimenId {
  revision.labeled(label)?.id else panic("there's no such specimen")
}

pub fn named(revision: Revision, spelling: Str) -> Name {
  revision.names.first_where(name => name.spelling.text() == spelling)
    else panic("there's no such name")
}
