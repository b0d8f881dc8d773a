// The work that would bring the herbarium's folders into line with the revision.
import ./revision { Revision }
import ./specimens { Sheet, Specimen }
import ./taxa
import ./texts { FolderKey, folder_key }

// Sheets that lie in the folder `from`, and belong under `to`. `from` is empty if they're unfiled.
pub data Batch { from: Text, to: Text, sheets: List<Specimen> }
pub type Job = relabel(Batch) | refile(Batch) | start_folder(Batch) | retire(folder: Text)

pub fn holding(specimen: Specimen) -> FolderKey { folder_key(specimen.sheet.folder) }

// Each folder that's in use, and its label as its first sheet has it.
pub fn in_use(revision: Revision) -> Map<FolderKey, Text> {
  var labels = Map<FolderKey, Text>()
  for specimen in revision.specimens {
    _ = labels.get_or_insert(holding(specimen), specimen.sheet.folder)
  }

  _ = labels.swap_remove(folder_key(""))
  labels
}

// A sheet only needs another folder once its species has a name.
fn misfiled(revision: Revision) -> List<Batch> {
  labels = in_use(revision)
  var batches = List<Batch>()
  for species in taxa.species(revision) {
    to = species.outcome.spelling()?.text() else continue
    for folder, sheets in species.members.group_by(holding) {
      if folder != folder_key(to) {
        batches.push(Batch { from: labels.get(folder) else "", to, sheets })
      }
    }
  }

  batches.sorted_by(batch => (Text(folder_key(batch.from)), batch.to))
}

// The jobs are to be done in order. Folders are relabeled before any sheet moves, so that none is
// put in a folder that's about to change its name.
pub fn jobs(revision: Revision) -> List<Job> {
  contents = revision.specimens.group_by(holding)
  var labels = in_use(revision), found = List<Job>(), loose = List<Batch>()
  for batch in misfiled(revision) {
    (from, to) = (folder_key(batch.from), folder_key(batch.to))
    is_whole_folder = batch.from != "" and batch.sheets.size == contents[from].size
    if is_whole_folder and not labels.has(to) {
      _ = labels.swap_remove(from)
      labels[to] = batch.to
      found.push(:relabel(batch))
    } else {
      loose.push(batch)
    }
  }

  for batch in loose {
    to = folder_key(batch.to)
    found.push(if labels.has(to) { :refile(batch) } else { :start_folder(batch) })
    labels[to] = batch.to
  }

  still_used = in_use(refiled(revision))
  emptied = labels.keys().filter(folder => not still_used.has(folder))
  found + emptied.sorted_by(folder => Text(folder)).map(folder => Job.retire(labels[folder]))
}

// The revision once every job has been done.
pub fn refiled(revision: Revision) -> Revision {
  claim differs_only_in_folders(revision, result)

  var done = copy revision
  for batch in misfiled(revision) { done.refile(batch.sheets.map(it => it.id), batch.to) }
  done
}

spec fn differs_only_in_folders(before: Revision, after: Revision) -> Bool {
  after.names == before.names
    and after.choices == before.choices
    and after.specimens.size == before.specimens.size
    and every at, was in before.specimens {
      now = after.specimens[at]
      now == Specimen { ..was, sheet: Sheet { ..was.sheet, folder: now.sheet.folder } }
    }
}

// The sheets that have no name to be filed under.
pub fn waiting(revision: Revision) -> List<Specimen> {
  nameless = taxa.species(revision).filter(species => not species.is_named())
  nameless.flat_map(species => species.members) + revision.unsorted()
}

pub fn labels_of(sheets: [Specimen]) -> Text { sheets.map(it => it.sheet.label).join(", ") }

pub fn Job.text(self) -> Text {
  match self {
    :relabel(batch) => "Relabel “{batch.from}” as “{batch.to}”."
    :refile(batch) => "{batch.fetching()} “{batch.to}”."
    :start_folder(batch) => "{batch.fetching()} a new folder, “{batch.to}”."
    :retire(folder) => "Take out “{folder}”, which is now empty."
  }
}

fn Batch.fetching(self) -> Text {
  if @from == "" {
    "File {labels_of(@sheets)} in"
  } else {
    "Move {labels_of(@sheets)} from “{@from}” to"
  }
}
