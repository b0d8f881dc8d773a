// An import is worked out whole before anything changes, so it can only do what its preview showed.
import ./entries { Entry }
import ./placing { Arrival }
import ./revision { Revision }
import ./spreadsheet { Subject, Table }

// `after` is what the import makes of `before`, and is none while any row is bad.
pub type Preview {
  pub readonly subject: Subject,
  pub readonly ignored: List<Text>,
  pub readonly entries: List<Entry>,
  pub readonly left_unsorted: Int,
  pub readonly before: Revision,
  pub readonly after: Revision?,
}

pub fn preview(before: Revision, source: Table) -> Preview {
  judged = entries.judge(before, source)
  after = carried_out(before, judged) catch _ {
    panic("a row that the revision would refuse is bad, and is left out")
  }

  Preview {
    subject: source.subject,
    ignored: source.ignored,
    entries: judged,
    left_unsorted: after.specimens[before.specimens.size..].count(it => it.place is none),
    before,
    after: if judged.any(it => it.is_bad()) { none } else { after },
  }
}

fn carried_out(before: Revision, judged: [Entry]) -> Revision {
  var after = placing.with_arrivals(before, judged.filter_map(it => arrival(it)))
  for entry in judged {
    match entry.verdict {
      :new_name(citation, type_specimen) => after.add_name(citation, type_specimen)
      :corrected_name(was, now) => after.correct_name(was.id, now)
      :corrected_sheet(was, now) => after.correct_specimen(was.id, now)
      :new_sheet(_, _) | :unchanged | :bad(_) => {}
    }
  }

  after
}

fn arrival(entry: Entry) -> Arrival? {
  if entry.verdict is :new_sheet(sheet, species) { Arrival { sheet, species } } else { none }
}

pub fn Preview.added(self) -> Int {
  @entries.count(it => it.verdict is :new_sheet(_, _) | :new_name(_, _))
}

pub fn Preview.corrected(self) -> List<Entry> {
  @entries.filter(it => it.verdict is :corrected_sheet(_, _) | :corrected_name(_, _))
}

pub fn Preview.unchanged(self) -> Int { @entries.count(it => it.verdict is :unchanged) }

pub fn Preview.bad(self) -> List<Entry> { @entries.filter(it => it.is_bad()) }
