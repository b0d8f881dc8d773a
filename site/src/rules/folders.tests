import ./example { lanternworts }
import ./helpers { joined, lumped, split, transferred }
import ./worlds { random_world, revision_of }

fn told(it: Revision) -> List<Text> { jobs(it).map(job => job.text()) }

expect told(lanternworts()) == []

test "a transfer only needs a new label" {
  expect told(transferred(lanternworts(), "Lund 204", "Dray 3"))
    == ["Relabel “Velmora serrata” as “Quillaria serrata”."]
}

test "a lump empties the folder of the name that sinks" {
  expect told(lumped(lanternworts(), "Lund 204", "Merrow 90")) == [
    "Move Merrow 90 from “Velmora montana” to “Velmora serrata”.",
    "Take out “Velmora montana”, which is now empty.",
  ]
}

test "of two folders that get the same new name, one is relabeled and takes the other's sheets" {
  expect told(joined(lanternworts(), "Fenn 1", "Dray 3")) == [
    "Relabel “Quillaria rosea” as “Quillaria cordata”.",
    "Move Fenn 1 from “Velmora cordata” to “Quillaria cordata”.",
    "Take out “Velmora cordata”, which is now empty.",
  ]
}

test "a split needs one new folder" {
  expect told(split(lanternworts(), ["Merrow 77", "Okoro 310", "Okoro 402"])) == [
    "File Okoro 402 in a new folder, “Velmora flavida”.",
    "Move Merrow 77, Okoro 310 from “Velmora aurea” to “Velmora flavida”.",
  ]
}

test "the sheets of an unnamed species wait where they are" {
  it = split(lanternworts(), ["Ito 145"])
  expect told(it) == [] and labels_of(waiting(it)) == "Ito 145, Fenn 1, Okoro 402"
}

// A cabinet has the labels of the sheets in each folder. The unfiled ones are under "".
type Cabinet = Map<Text, List<Text>>

fn carry_out(edit cabinet: Cabinet, job: Job) {
  match job {
    :relabel(batch) => {
      expect not cabinet.has(batch.to)
      cabinet[batch.to] = cabinet.swap_remove(batch.from) else panic("there's no such folder")
    }
    :refile(batch) | :start_folder(batch) => {
      expect cabinet.has(batch.to) == (job is :refile(_))
      for specimen in batch.sheets {
        at = cabinet[batch.from].find(specimen.sheet.label) else panic("the sheet isn't there")
        label = cabinet[batch.from].remove(at)
        cabinet.get_or_insert(batch.to, []).push(label)
      }
    }
    :retire(folder) => expect cabinet.swap_remove(folder)?.size == 0
  }
}

test "a curator who does the jobs in order leaves every sheet under its name" (seed: u32) {
  it = revision_of(random_world(seed))
  var cabinet: Cabinet = Map()
  for specimen in it.specimens {
    cabinet.get_or_insert(specimen.sheet.folder, []).push(specimen.sheet.label)
  }

  for job in jobs(it) { carry_out(edit cabinet, job) }

  done = refiled(it)
  for at, specimen in it.specimens {
    species = specimen.place.map(place => taxa.taxon(it, :species(place.species)))
    folder = species?.outcome.spelling()?.text() else specimen.sheet.folder
    expect cabinet[folder].has(specimen.sheet.label) and done.specimens[at].sheet.folder == folder
    expect waiting(it).count(sheet => sheet == specimen)
      == if species?.outcome.spelling() is none { 1 } else { 0 }
  }

  expect cabinet.all((folder, sheets) => folder == "" or not sheets.is_empty())
  expect jobs(done).is_empty()
}
