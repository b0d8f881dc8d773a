// An import is worked out whole before anything changes, so it can only do what its preview showed.
import ./entries { Entry }
import ./placing { Arrival }
import ./revision { Revision }
import ./spreadsheet { Subject, Table }

// `after` is what the import makes of `before`, and is none while any row is bad.
pub type Preview {
  pub readonly subject: Subject,
  pub readonly ignored: List<Text>,
  pub readonly multiline_rows: List<Int>,
  pub readonly entries: List<Entry>,
  pub readonly left_unsorted: Int,
  pub readonly before: Revision,
  pub readonly after: Revision?,
}
  claim (@after is none) == any entry in @entries { entry.is_bad() }
  claim entries.correct_each_once(@before, @entries)
  claim if @after is some(after) { loses_nothing(@before, after) }
  claim if @after is some(after) { corrects_only_as_listed(@before, after, @entries) }
  claim if @after is some(after) { adds_as_many_as_listed(@before, after, @entries) }
  claim if @after is some(after) {
    every entry in @entries { is_done(entry, after) }
  }

// Nothing is deleted, no sheet moves, no name changes its type, and no choice in a tie is lost.
spec fn loses_nothing(before: Revision, after: Revision) -> Bool {
  after.specimens.size >= before.specimens.size
    and after.names.size >= before.names.size
    and (every at, was in before.specimens {
      after.specimens[at].id == was.id and after.specimens[at].place == was.place
    })
    and (every at, was in before.names {
      after.names[at].id == was.id and after.names[at].type_specimen == was.type_specimen
    })
    and every choice in before.choices {
      if (any it in before.names { it.id == choice.chosen })
          and any it in before.names { it.id == choice.over } {
        after.choices.has(choice)
      }
    }
}

// Whatever was entered is as it was, or else as one of the rows corrects it.
spec fn corrects_only_as_listed(before: Revision, after: Revision, listed: [Entry]) -> Bool {
  after.specimens.size >= before.specimens.size
    and after.names.size >= before.names.size
    and (every at, was in before.specimens {
      after.specimens[at] == was or any entry in listed {
        entry.verdict is :corrected_sheet(it, now)
          and it.id == was.id
          and after.specimens[at].sheet == now
      }
    })
    and every at, was in before.names {
      after.names[at] == was or any entry in listed {
        entry.verdict is :corrected_name(it, now)
          and it.id == was.id
          and after.names[at].is_cited_as(now)
      }
    }
}

spec fn adds_as_many_as_listed(before: Revision, after: Revision, listed: [Entry]) -> Bool {
  after.specimens.size == before.specimens.size + listed.count(it => it.verdict is :new_sheet(_, _))
    and after.names.size == before.names.size + listed.count(it => it.verdict is :new_name(_, _))
}

spec fn is_done(entry: Entry, after: Revision) -> Bool {
  match entry.verdict {
    :new_sheet(sheet, _) => any it in after.specimens { it.sheet == sheet }
    :new_name(citation, type_specimen) => any it in after.names {
      it.is_cited_as(citation) and it.type_specimen == type_specimen
    }
    :corrected_sheet(was, now) => any it in after.specimens { it.id == was.id and it.sheet == now }
    :corrected_name(was, now) => any it in after.names { it.id == was.id and it.is_cited_as(now) }
    :unchanged | :bad(_) => true
  }
}

pub fn preview(before: Revision, source: Table) -> Preview {
  claim result.before == before

  judged = entries.judge(before, source)
  after = carried_out(before, judged) catch _ {
    panic("a row that the revision would refuse is bad, and is left out")
  }

  Preview {
    subject: source.subject,
    ignored: source.ignored,
    multiline_rows: source.multiline_rows,
    entries: judged,
    left_unsorted: after.specimens[before.specimens.size..].count(it => it.place is none),
    before,
    after: if judged.any(it => it.is_bad()) { none } else { after },
  }
}

fn carried_out(before: Revision, judged: [Entry]) -> Revision {
  proved require entries.correct_each_once(before, judged)

  claim if succeeds {
    every entry in judged { is_done(entry, result) }
  }

  claim if succeeds { loses_nothing(before, result) }
  claim if succeeds { corrects_only_as_listed(before, result, judged) }
  claim if succeeds { adds_as_many_as_listed(before, result, judged) }

  var after = placing.with_arrivals(before, judged.filter_map(it => arrival(it)))
  for at, entry in judged {
    // No row undoes another's work, since what's added lies past all that a row can correct.
    invariant every it in judged {
      if it.verdict is :new_sheet(sheet, _) {
        any place in before.specimens.size..after.specimens.size {
          after.specimens[place].sheet == sheet
        }
      }
    }

    invariant every i in 0..at {
      if judged[i].verdict is :new_name(citation, type_specimen) {
        any place in before.names.size..after.names.size {
          after.names[place].is_cited_as(citation)
            and after.names[place].type_specimen == type_specimen
        }
      }
    }

    invariant every i in 0..at {
      if judged[i].verdict is :corrected_sheet(_, _) | :corrected_name(_, _) {
        is_done(judged[i], after)
      }
    }

    invariant loses_nothing(before, after)
    invariant corrects_only_as_listed(before, after, judged)
    invariant after.specimens.size
      == before.specimens.size + judged.count(it => it.verdict is :new_sheet(_, _))
    invariant after.names.size
      == before.names.size + judged[..at].count(it => it.verdict is :new_name(_, _))

    match entry.verdict {
      :new_name(citation, type_specimen) => after.add_name(citation, type_specimen)
      :corrected_name(was, now) => after.correct_name(was.id, now)
      :corrected_sheet(was, now) => after.correct_specimen(was.id, now)
      :new_sheet(_, _) | :unchanged | :bad(_) => {}
    }
  }

  after
}

fn arrival(entry: Entry) -> Arrival? {
  if entry.verdict is :new_sheet(sheet, species) { Arrival { sheet, species } } else { none }
}

pub fn Preview.added(self) -> Int {
  @entries.count(it => it.verdict is :new_sheet(_, _) | :new_name(_, _))
}

pub fn Preview.corrected(self) -> List<Entry> {
  @entries.filter(it => it.verdict is :corrected_sheet(_, _) | :corrected_name(_, _))
}

pub fn Preview.unchanged(self) -> Int { @entries.count(it => it.verdict is :unchanged) }

pub fn Preview.bad(self) -> List<Entry> { @entries.filter(it => it.is_bad()) }
