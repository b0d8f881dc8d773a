// What a person types into the forms, and how it's checked.
import unicode
import ./dates
import ./lookup
import ./names { Citation, Name, Spelling, Standing }
import ./naming
import ./revision { Revision }
import ./specimens { Sheet, Specimen }
import ./taxa { Taxon }
import ./texts { is_missing }

pub table Mistake | message: Str {
  bad_spelling    | "Write one word for a genus, or a genus and an epithet for a species, in the letters A to Z."
  no_author       | "Say who published the name."
  bad_date        | "Write the date as 1843, 1843-05 or 1843-05-21."
  no_such_type    | "Choose one of your specimens as the type."
  no_label        | "Give the specimen's collector and number."
}

pub data NameDraft {
  spelling: Text = "",
  author: Text = "",
  date: Text = "",
  standing: Standing = :ordinary,
  type_label: Text = "",
}

pub fn NameDraft.of_name(revision: Revision, name: Name) -> NameDraft {
  NameDraft {
    spelling: name.spelling.text(),
    author: name.author,
    date: name.date.as_typed(),
    standing: name.standing,
    type_label: revision.type_of(name).sheet.label,
  }
}

// A start on a name for this group, with its genus and one of its own sheets as the type.
pub fn NameDraft.for_taxon(revision: Revision, taxon: Taxon, year: Int) -> NameDraft {
  genus = naming.genus_above(revision, taxon.group)
  specimen = if taxon.outcome.winner() is some(name) {
    revision.type_of(name)
  } else {
    taxon.members[0]
  }

  NameDraft {
    spelling: if genus is some(name) { "{name.spelling.genus} " } else { "" },
    date: "{year}",
    type_label: specimen.sheet.label,
  }
}

pub fn NameDraft.parsed_spelling(self) -> Spelling? { Spelling.parse(@spelling) }

pub fn NameDraft.citation(self) -> Citation {
  claim if succeeds { result.spelling.is_well_formed() }

  spelling = @parsed_spelling() else fail Mistake.bad_spelling
  author = unicode.trim(@author)
  if is_missing(author) { fail Mistake.no_author }
  date = dates.parse(unicode.trim(@date)) else fail Mistake.bad_date
  Citation { spelling, author, date, standing: @standing }
}

pub fn NameDraft.type_in(self, revision: Revision) -> Specimen {
  lookup.by_label(revision.specimens, @type_label) else fail Mistake.no_such_type
}

pub fn tidied(typed: Sheet, revision: Revision) -> Sheet {
  claim if succeeds { result.is_labeled() }

  label = unicode.trim(typed.label)
  if is_missing(label) { fail Mistake.no_label }
  Sheet {
    ..typed,
    label,
    locality: unicode.trim(typed.locality),
    folder: tidied_folder(typed.folder, revision),
  }
}

// A folder that was left alone in the form keeps its capitals.
pub fn corrected(was: Sheet, typed: Sheet, revision: Revision) -> Sheet {
  claim if succeeds { result.is_labeled() }

  sheet = tidied(typed, revision)
  if typed.folder == was.folder { Sheet { ..sheet, folder: was.folder } } else { sheet }
}

// A folder that's labeled with a name gets that name's capitals. Only the entered genera and
// epithets count, since "Loan NY" has the shape of a name too.
pub fn tidied_folder(typed: Str, revision: Revision) -> Text {
  folder = texts.single_spaced(typed)
  spelling = Spelling.parse(folder) else return folder
  is_a_name = revision.names.any(it => it.spelling.genus == spelling.genus)
    and (spelling.epithet is none
      or revision.names.any(it => it.spelling.epithet == spelling.epithet))
  if is_a_name and spelling.text().equals_no_case_ascii(folder) { spelling.text() } else { folder }
}
