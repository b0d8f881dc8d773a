// What each row of a table asks of the revision, as the forms would judge it.
import unicode
import ./drafts { Mistake, NameDraft }
import ./lookup { LabelIndex }
import ./names { Citation, Name, Spelling, Standing }
import ./revision { Revision }
import ./specimens { Sheet, Specimen, SpecimenId }
import ./spreadsheet { Heading, Row, Subject, Table }
import ./texts { is_blank, is_missing, label_key }

pub type Fault =
  | mistake(Mistake)
  | bad_standing
  | no_type
  | unknown_type(label: Text)
  | other_type(label: Text)
  | repeated(other_row: Int, Heading)

pub type Verdict =
  | bad(Fault)
  | unchanged
  | new_sheet(Sheet, species: Spelling?)
  | new_name(Citation, type_specimen: SpecimenId)
  | corrected_sheet(was: Specimen, now: Sheet)
  | corrected_name(was: Name, now: Citation)

// `title` is the row's label or name, as it's written there.
pub data Entry { row: Int, title: Text, verdict: Verdict }

pub fn Entry.is_bad(self) -> Bool { @verdict is :bad(_) }

// What a row is for. An old save may have two labels that read alike, and each can have a row.
type Topic = entered_sheet(SpecimenId) | new_sheet(label_key: Text) | name(Spelling)

// Each correction is of something that's entered, and leaves its label or its spelling alone. No
// two are of the same thing.
pub spec fn correct_each_once(revision: Revision, judged: [Entry]) -> Bool {
  (every entry in judged { corrects_only_entered(revision, entry.verdict) })
    and every i, a in judged {
      every j, b in judged {
        i == j or corrected(a.verdict) is none or corrected(a.verdict) != corrected(b.verdict)
      }
    }
}

spec fn corrects_only_entered(revision: Revision, verdict: Verdict) -> Bool {
  match verdict {
    :corrected_sheet(was, now) => revision.specimens.has(was)
      and now == Sheet { ..was.sheet, locality: now.locality, folder: now.folder }
    :corrected_name(was, now) => revision.names.has(was) and now.spelling == was.spelling
    else => true
  }
}

spec fn corrected(verdict: Verdict) -> Topic? {
  match verdict {
    :corrected_sheet(was, _) => :entered_sheet(was.id)
    :corrected_name(was, _) => :name(was.spelling)
    else => none
  }
}

pub fn judge(revision: Revision, source: Table) -> List<Entry> {
  claim correct_each_once(revision, result)

  labels = LabelIndex(revision.specimens)
  heading: Heading = if source.subject == :specimens { :label } else { :name }
  twins = repeated_rows(source, labels)
  source.rows.map(row => {
    var verdict = judge_row(revision, labels, source.subject, row)
    if verdict is not :bad(_) and twins.get(row.number) is some(twin) {
      verdict = :bad(:repeated(twin, heading))
    }

    Entry { row: row.number, title: typed(row.cell(heading)), verdict }
  })
}

// For each row that's for the same label or name as another, the number of another.
fn repeated_rows(source: Table, labels: LabelIndex) -> Map<Int, Int> {
  claim every i, a in source.rows {
    every j, b in source.rows {
      if i != j
          and topic(a, source.subject, labels) is some(about)
          and topic(b, source.subject, labels) == about {
        result.has(a.number)
      }
    }
  }

  var first_rows = Map<Topic, Int>(), twins = Map<Int, Int>()
  for at, row in source.rows {
    invariant every i in 0..at {
      if topic(source.rows[i], source.subject, labels) is some(seen) {
        first_rows.get(seen) is some(first)
          and (twins.has(source.rows[i].number)
            or (first == source.rows[i].number and every j in 0..at {
              j == i or topic(source.rows[j], source.subject, labels) != seen
            }))
      }
    }

    about = topic(row, source.subject, labels) else continue
    if first_rows.get(about) is some(first) {
      twins[row.number] = first
      if not twins.has(first) { twins[first] = row.number }
    } else {
      first_rows[about] = row.number
    }
  }

  twins
}

fn topic(row: Row, subject: Subject, labels: LabelIndex) -> Topic? {
  if subject == :names { return :name(try Spelling.parse(row.cell(:name))) }
  label = row.cell(:label)
  if labels.find(label) is some(found) { return :entered_sheet(found.id) }
  if is_missing(label) { none } else { :new_sheet(label_key(label)) }
}

fn judge_row(revision: Revision, labels: LabelIndex, subject: Subject, row: Row) -> Verdict {
  claim if corrected(result) is some(about) { topic(row, subject, labels) == about }
  claim if labels == LabelIndex(revision.specimens) { corrects_only_entered(revision, result) }

  match subject {
    :specimens => judge_specimen(revision, labels, row)
    :names => judge_name(revision, labels, row)
  } catch mistake {
    :bad(:mistake(mistake))
  }
}

fn judge_specimen(revision: Revision, labels: LabelIndex, row: Row) -> Verdict {
  (locality, folder) = (row.cell(:locality), row.cell(:folder))
  was = labels.find(row.cell(:label)) else {
    written = Sheet { label: typed(row.cell(:label)), locality: typed(locality), folder }
    return :new_sheet(drafts.tidied(written, revision), Spelling.parse(row.cell(:species)))
  }

  now = Sheet {
    ..was.sheet,
    locality: if leaves(locality, was.sheet.locality) {
      was.sheet.locality
    } else {
      typed(locality)
    },
    folder: if leaves(folder, was.sheet.folder) {
      was.sheet.folder
    } else {
      drafts.tidied_folder(folder, revision)
    },
  }

  if now == was.sheet { :unchanged } else { :corrected_sheet(was, now) }
}

fn judge_name(revision: Revision, labels: LabelIndex, row: Row) -> Verdict {
  spelling = Spelling.parse(row.cell(:name)) else fail Mistake.bad_spelling
  type_label = unicode.trim(row.cell(:type))
  given_type = labels.find(type_label)?.id
  has_type = given_type is not none or not is_missing(type_label)
  was = revision.spelled(spelling) else {
    draft = filled_in(NameDraft { spelling: spelling.text() }, row) else return :bad(:bad_standing)
    citation = draft.citation()
    if not has_type { return :bad(:no_type) }
    return :new_name(citation, given_type else return :bad(:unknown_type(type_label)))
  }

  entered = NameDraft.of_name(revision, was)
  if has_type and given_type != was.type_specimen { return :bad(:other_type(entered.type_label)) }

  draft = filled_in(entered, row) else return :bad(:bad_standing)
  if draft == entered { return :unchanged }
  now = Citation { ..draft.citation(), spelling: was.spelling }
  if Name(was.id, was.type_specimen, now) == was { :unchanged } else { :corrected_name(was, now) }
}

// The form with the row's cells typed into it, or none if the row's standing isn't one.
fn filled_in(draft: NameDraft, row: Row) -> NameDraft? {
  (author, date, standing) = (row.cell(:author), row.cell(:date), row.cell(:standing))
  NameDraft {
    ..draft,
    author: if leaves(author, draft.author) { draft.author } else { typed(author) },
    date: if leaves(date, draft.date) { draft.date } else { typed(date) },
    standing: if is_blank(standing) {
      draft.standing
    } else {
      try Standing.from_name(typed(standing).lower_ascii())
    },
  }
}

// Whether a cell leaves a detail as it's entered. One that repeats it does, even if the form would
// now tidy it, since otherwise a table that was just downloaded could change something.
fn leaves(cell: Str, entered: Str) -> Bool {
  is_blank(cell) or cell == entered or typed(cell) == entered
}

// The cell as it would be in a form's field, which has one line.
fn typed(cell: Str) -> Text {
  unicode.trim(cell).replace("\r\n", " ").replace("\r", " ").replace("\n", " ")
}

pub fn Fault.message(self) -> Text {
  match self {
    :mistake(mistake) => mistake.message
    :bad_standing => "Write the standing as ordinary, protected or rejected."
    :no_type => "Give the label of its type specimen."
    :unknown_type(label) => "No specimen has the label “{label}”."
    :other_type(label) => "Its type is {label}, and that can't be changed."
    :repeated(other_row, heading) => "Row {other_row} is for the same {heading.name}."
  }
}

// Each detail that's corrected, such as "Locality “Fell Top”, was “Fell End”."
pub fn Verdict.corrections(self) -> List<Text> {
  details: List<(Text, Text, Text)> = match self {
    :corrected_sheet(was, now) => [
      ("Locality", was.sheet.locality, now.locality),
      ("Folder", was.sheet.folder, now.folder),
    ]
    :corrected_name(was, now) => [
      ("Author", was.author, now.author),
      ("Date", was.date.as_typed(), now.date.as_typed()),
      ("Standing", was.standing.name, now.standing.name),
    ]
    :bad(_) | :unchanged | :new_sheet(_, _) | :new_name(_, _) => []
  }

  details.filter(it => it.1 != it.2).map(((detail, was, now)) => {
    "{detail} “{now}”, was {if was == "" { "blank" } else { "“{was}”" }}."
  })
}
