// Short ways to build a revision in a test, by labels and spellings in place of ids.
import ./dates
import ./imports { Preview }
import ./lookup
import ./moves { Load, Move, Target }
import ./names { Citation, Name, Spelling, Standing }
import ./revision { Revision }
import ./specimens { Group, Place, Sheet, Specimen, SpecimenId }
import ./spreadsheet

fn parsed(spelling: Str) -> Spelling { Spelling.parse(spelling) else panic("that isn't a name") }

pub fn citation(spelling: Str, date: Str, standing: Standing = :ordinary) -> Citation {
  Citation {
    spelling: parsed(spelling),
    author: "Ashby",
    date: dates.parse(date) else panic("that isn't a date"),
    standing,
  }
}

pub fn with_sheets(labels: [Str]) -> Revision {
  var made = Revision()
  for label in labels { _ = made.add_specimen(Sheet { label }) }
  made
}

pub fn labeled(revision: Revision, label: Str) -> Specimen {
  lookup.by_label(revision.specimens, label) else panic("there's no such specimen")
}

pub fn sheet_id(revision: Revision, label: Str) -> SpecimenId { labeled(revision, label).id }

pub fn named(revision: Revision, spelling: Str) -> Name {
  revision.names.first_where(name => name.spelling.text() == spelling)
    else panic("there's no such name")
}

pub fn place_of(revision: Revision, label: Str) -> Place {
  labeled(revision, label).place else panic("that specimen isn't placed")
}

pub fn species_of(revision: Revision, label: Str) -> Group {
  :species(place_of(revision, label).species)
}

pub fn genus_of(revision: Revision, label: Str) -> Group { :genus(place_of(revision, label).genus) }

pub fn sheets(revision: Revision, labels: [Str]) -> Load {
  :sheets(labels.map(label => sheet_id(revision, label)))
}

pub fn moved(revision: Revision, load: Load, target: Target) -> Revision {
  revision.after(Move { load, target }) else panic("that move changes nothing")
}

// Puts the whole species of one sheet into the species of another.
pub fn lumped(revision: Revision, from: Str, into: Str) -> Revision {
  moved(revision, :whole(species_of(revision, from)), :into(species_of(revision, into)))
}

// Puts the whole species of one sheet into the genus of another.
pub fn transferred(revision: Revision, from: Str, into: Str) -> Revision {
  moved(revision, :whole(species_of(revision, from)), :into(genus_of(revision, into)))
}

// Puts one sheet into the species of another.
pub fn joined(revision: Revision, label: Str, into: Str) -> Revision {
  moved(revision, sheets(revision, [label]), :into(species_of(revision, into)))
}

// Makes a new species of these sheets, in the genus of the first.
pub fn split(revision: Revision, labels: [Str]) -> Revision {
  moved(revision, sheets(revision, labels), :into(genus_of(revision, labels[0])))
}

// Corrects what `amend` changes about a name, and nothing else.
fn corrected(take revision: Revision, spelling: Str, amend: fn(edit Citation)) -> Revision {
  name = named(revision, spelling)
  var cited = Citation {
    spelling: name.spelling,
    author: name.author,
    date: name.date,
    standing: name.standing,
  }

  amend(edit cited)
  revision.correct_name(name.id, cited)
  revision
}

pub fn marked(take revision: Revision, spelling: Str, standing: Standing) -> Revision {
  corrected(revision, spelling, it => it.standing = standing)
}

pub fn respelled(take revision: Revision, was: Str, now: Str) -> Revision {
  corrected(revision, was, it => it.spelling = parsed(now))
}

pub fn previewed(revision: Revision, lines: [Str]) -> Preview {
  imports.preview(revision, spreadsheet.read(lines.join("\n")))
}

pub fn imported(revision: Revision, lines: [Str]) -> Revision {
  previewed(revision, lines).after else panic("that table has a bad row")
}

// Importing this table would leave every row, and the revision, as it is.
pub fn expect_no_change(revision: Revision, text: Str) {
  it = previewed(revision, [text])
  expect it.unchanged() == it.entries.size and it.after == revision
}
