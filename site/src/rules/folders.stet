// The work that would bring the herbarium's folders into line with the revision.
import ./revision { Revision }
import ./specimens { Sheet, Specimen }
import ./taxa

// Sheets that lie in the folder `from`, and belong under `to`. `from` is empty if they're unfiled.
pub data Batch { from: Text, to: Text, sheets: List<Specimen> }
pub type Job = relabel(Batch) | refile(Batch) | start_folder(Batch) | retire(folder: Text)

// A sheet only needs another folder once its species has a name.
fn misfiled(revision: Revision) -> List<Batch> {
  var batches = List<Batch>()
  for species in taxa.species(revision) {
    to = species.outcome.spelling()?.text() else continue
    for from, sheets in species.members.group_by(member => member.sheet.folder) {
      if from != to { batches.push(Batch { from, to, sheets }) }
    }
  }

  batches.sorted_by(batch => (batch.from, batch.to))
}

// The jobs are to be done in order. Folders are relabeled before any sheet moves, so that none is
// put in a folder that's about to change its name.
pub fn jobs(revision: Revision) -> List<Job> {
  var labels = Set.of(revision.specimens.map(it => it.sheet.folder))
  var found = List<Job>(), loose = List<Batch>()
  for batch in misfiled(revision) {
    if is_whole_folder(revision, batch) and not labels.has(batch.to) {
      labels.swap_remove(batch.from)
      labels.add(batch.to)
      found.push(:relabel(batch))
    } else {
      loose.push(batch)
    }
  }

  for batch in loose {
    found.push(if labels.has(batch.to) { :refile(batch) } else { :start_folder(batch) })
    labels.add(batch.to)
  }

  still_used = Set.of(refiled(revision).specimens.map(it => it.sheet.folder))
  emptied = labels.keys().filter(label => label != "" and not still_used.has(label))
  found + emptied.sorted().map(label => Job.retire(label))
}

fn is_whole_folder(revision: Revision, batch: Batch) -> Bool {
  batch.from != ""
    and batch.sheets.size == revision.specimens.count(it => it.sheet.folder == batch.from)
}

// The revision once every job has been done.
pub fn refiled(revision: Revision) -> Revision {
  claim differs_only_in_folders(revision, result)

  var done = copy revision
  for batch in misfiled(revision) { done.refile(batch.sheets.map(it => it.id), batch.to) }
  done
}

spec fn differs_only_in_folders(before: Revision, after: Revision) -> Bool {
  after.names == before.names
    and after.rulings == before.rulings
    and after.specimens.size == before.specimens.size
    and every at, was in before.specimens {
      now = after.specimens[at]
      now == Specimen { ..was, sheet: Sheet { ..was.sheet, folder: now.sheet.folder } }
    }
}

// The sheets that have no name to be filed under.
pub fn waiting(revision: Revision) -> List<Specimen> {
  nameless = taxa.species(revision).filter(species => not species.is_named())
  nameless.flat_map(species => species.members) + revision.unsorted()
}

pub fn labels_of(sheets: [Specimen]) -> Text { sheets.map(it => it.sheet.label).join(", ") }

pub fn Job.text(self) -> Text {
  match self {
    :relabel(batch) => "Relabel “{batch.from}” as “{batch.to}”."
    :refile(batch) => "{batch.fetching()} “{batch.to}”."
    :start_folder(batch) => "{batch.fetching()} a new folder, “{batch.to}”."
    :retire(folder) => "Take out “{folder}”, which is now empty."
  }
}

fn Batch.fetching(self) -> Text {
  if @from == "" {
    "File {labels_of(@sheets)} in"
  } else {
    "Move {labels_of(@sheets)} from “{@from}” to"
  }
}
