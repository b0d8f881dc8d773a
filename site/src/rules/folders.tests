import random
import unicode
import ./drafts
import ./example { lanternworts }
import ./helpers { joined, lumped, split, transferred }
import ./threads
import ./worlds { random_world, revision_of }

fn told(it: Revision) -> List<Text> { jobs(it).map(job => job.text()) }

expect told(lanternworts()) == []

test "a transfer only needs a new label" {
  expect told(transferred(lanternworts(), "Lund 204", "Dray 3"))
    == ["Relabel “Velmora serrata” as “Quillaria serrata”."]
}

test "a lump empties the folder of the name that sinks" {
  expect told(lumped(lanternworts(), "Lund 204", "Merrow 90")) == [
    "Move Merrow 90 from “Velmora montana” to “Velmora serrata”.",
    "Take out “Velmora montana”, which is now empty.",
  ]
}

test "of two folders that get the same new name, one is relabeled and takes the other's sheets" {
  expect told(joined(lanternworts(), "Fenn 1", "Dray 3")) == [
    "Relabel “Quillaria rosea” as “Quillaria cordata”.",
    "Move Fenn 1 from “Velmora cordata” to “Quillaria cordata”.",
    "Take out “Velmora cordata”, which is now empty.",
  ]
}

test "a split needs one new folder" {
  expect told(split(lanternworts(), ["Merrow 77", "Okoro 310", "Okoro 402"])) == [
    "File Okoro 402 in a new folder, “Velmora flavida”.",
    "Move Merrow 77, Okoro 310 from “Velmora aurea” to “Velmora flavida”.",
  ]
}

test "the sheets of an unnamed species wait where they are" {
  it = split(lanternworts(), ["Ito 145"])
  expect told(it) == [] and labels_of(waiting(it)) == "Ito 145, Fenn 1, Okoro 402"
}

// A cabinet has the labels of the sheets in each folder. The unfiled ones are under "".
type Cabinet = Map<Text, List<Text>>

// A curator takes no notice of capitals.
fn as_read(label: Str) -> Text { unicode.upper(label) }

fn carry_out(edit cabinet: Cabinet, job: Job) {
  match job {
    :relabel(batch) => {
      (from, to) = (as_read(batch.from), as_read(batch.to))
      expect not cabinet.has(to)
      cabinet[to] = cabinet.swap_remove(from) else panic("there's no such folder")
    }
    :refile(batch) | :start_folder(batch) => {
      (from, to) = (as_read(batch.from), as_read(batch.to))
      expect from != to and cabinet.has(to) == (job is :refile(_))
      for specimen in batch.sheets {
        at = cabinet[from].find(specimen.sheet.label) else panic("the sheet isn't there")
        label = cabinet[from].remove(at)
        cabinet.get_or_insert(to, []).push(label)
      }
    }
    :retire(folder) => expect cabinet.swap_remove(as_read(folder))?.size == 0
  }
}

// Each sheet's folder in capitals of its own. One folder gets a label that isn't all A to Z.
fn in_any_capitals(take revision: Revision, seed: u32) -> Revision {
  var dice = random.new(~seed)
  for specimen in copy revision.specimens {
    label = specimen.sheet.folder.replace("Bela rubra", "Prêt à Liège")
    revision.refile(
      [specimen.id],
      [label, unicode.upper(label), unicode.lower(label)][dice.below(3)],
    )
  }

  revision
}

test "a curator who does the jobs in order leaves every sheet under its name" (seed: u32) {
  plain = revision_of(random_world(seed))
  it = if each(false, true) { in_any_capitals(plain, seed) } else { plain }
  var cabinet: Cabinet = Map()
  for specimen in it.specimens {
    cabinet.get_or_insert(as_read(specimen.sheet.folder), []).push(specimen.sheet.label)
  }

  expect threads.lay_out(it).folders.size == cabinet.size
  for job in jobs(it) { carry_out(edit cabinet, job) }

  done = refiled(it)
  for at, specimen in it.specimens {
    species = specimen.place.map(place => taxa.taxon(it, :species(place.species)))
    was = specimen.sheet.folder
    folder = species?.outcome.spelling()?.text() else was
    expect cabinet[as_read(folder)].has(specimen.sheet.label)
    expect done.specimens[at].sheet.folder
      == if as_read(was) == as_read(folder) { was } else { folder }
    expect waiting(it).count(sheet => sheet == specimen)
      == if species?.outcome.spelling() is none { 1 } else { 0 }
  }

  expect cabinet.all((folder, sheets) => folder == "" or not sheets.is_empty())
  expect jobs(done).is_empty()
}

test "however the form tidies the label of a sheet's folder, the jobs stay the same" (seed: u32) {
  var it = in_any_capitals(revision_of(random_world(seed)), seed)
  gap = each(" ", "  ", "\u{a0}", "\u{200b}", "\u{feff}")
  for specimen in copy it.specimens {
    it.refile([specimen.id], specimen.sheet.folder.replace(" ", gap))
  }

  as_heard = told(it).map(job => as_read(unicode.words(job).join(" ")))
  for specimen in copy it.specimens {
    it.correct_specimen(specimen.id, drafts.tidied(specimen.sheet, it))
    expect told(it).map(job => as_read(unicode.words(job).join(" "))) == as_heard
  }
}
