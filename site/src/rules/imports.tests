import ./example { lanternworts }
import ./folders
import ./helpers {
  genus_of, imported, lumped, moved, named, previewed, sheets, species_of, transferred,
}
import ./naming
import ./status { status }
import ./taxa
import ./specimens

// The rows that are added, corrected and unchanged, and the new sheets that are left unsorted.
fn counts(it: Preview) -> (Int, Int, Int, Int) {
  (it.added(), it.corrected().size, it.unchanged(), it.left_unsorted)
}

fn company(revision: Revision, group: specimens.Group) -> Text {
  folders.labels_of(revision.members(group))
}

const hales: List<Str> = [
  "Label,Barcode,Locality,Folder,Species",
  `Hale 1,001,"Tor, north side",Arda alba,Arda alba`,
  "Hale 2,002,,Arda alba,arda ALBA",
  "Hale 3,003,,Arda nana,Arda nana",
  "Hale 4,004,,,Arda sp.",
]

test "the species cell groups new sheets, and names nothing" {
  expect counts(previewed(Revision(), hales)) == (4, 0, 0, 1)
  expect previewed(Revision(), hales).ignored == ["Barcode"]
  it = imported(Revision(), hales)
  expect taxa.all(it).map(taxon => "{taxon.title()}: {company(it, taxon.group)}") == [
    "Unnamed genus (Hale 1): Hale 1, Hale 2, Hale 3",
    "Unnamed species (Hale 1): Hale 1, Hale 2",
    "Unnamed species (Hale 3): Hale 3",
  ]
  expect folders.labels_of(it.unsorted()) == "Hale 4" and it.names.is_empty()
  expect it.specimens[0].sheet.cited() == "Hale 1, Tor, north side"
}

test "a table of names then names those groups" {
  it = imported(imported(Revision(), hales), [
    "name;author;date;type",
    "Arda;Hale;1800;Hale 1",
    "Arda alba;Hale;1850;Hale 1",
    "Arda vera;Roe;1843-05;hale 2",
    "Arda nana;Roe;1860;Hale 3",
  ])
  expect taxa.all(it).map(taxon => taxon.title()) == ["Arda", "Arda vera", "Arda nana"]
  expect status(it, named(it, "Arda alba")) == :synonym(named(it, "Arda vera").spelling, :later)
  expect folders.jobs(it).map(job => job.text()) == ["Relabel “Arda alba” as “Arda vera”."]
}

test "a new sheet follows the type of its name, and an entered one stays put" {
  rows: List<Str> = [
    "label\tlocality\tspecies",
    "Roe 1\t\tVelmora flavida",
    "Roe 2\t\tVelmora rosea",
    "Roe 3\t\tVelmora cordata",
    "Roe 4\t\tBrumella alba",
    "Roe 5\t\tBrumella alba",
    "ito 88\tFell Top\tVelmora aurea",
  ]
  expect counts(previewed(lanternworts(), rows)) == (5, 1, 0, 1)
  it = imported(lanternworts(), rows)
  expect company(it, species_of(it, "Roe 1")) == "Ashby 12, Merrow 77, Okoro 310, Ito 145, Roe 1"
  expect company(it, species_of(it, "Roe 2")) == "Dray 3, Varga 41, Ito 88, Roe 2"
  expect folders.labels_of(it.unsorted()) == "Fenn 1, Okoro 402, Roe 3"
  expect company(it, species_of(it, "Roe 4")) == "Roe 4, Roe 5"
  expect naming.outcome(it, species_of(it, "Roe 4")) == :no_type
  expect genus_of(it, "Roe 4") == genus_of(it, "Dray 3")
  expect helpers.labeled(it, "Ito 88").sheet == specimens.Sheet {
    label: "Ito 88",
    locality: "Fell Top",
    folder: "Quillaria rosea",
    leaf: :heart,
    flower: :pink,
  }

  expect counts(previewed(it, rows)) == (0, 0, 6, 0) and imported(it, rows) == it
}

test "a new sheet joins the species that bears a new pairing" {
  before = transferred(lanternworts(), "Varga 19", "Ashby 12")
  it = imported(before, ["label,species", "Roe 1,Velmora elegans", "Roe 2,Velmora obscura"])
  expect company(it, species_of(it, "Roe 1")) == "Varga 19, Pardoe 66, Roe 1"
  expect company(it, species_of(it, "Roe 2")) == "Roe 2"
}

test "species share a new genus if no genus holds the type of their first word" {
  before = moved(lanternworts(), sheets(lanternworts(), ["Sayle 130"]), :unsorted)
  it = imported(before, [
    "label,species",
    "A,Brumella alba",
    "B,Arda alba",
    "C,Brumella nana",
    "D,Brumella nivalis",
    "E,Velmora",
    "F,Velmora aurea minor",
  ])
  expect company(it, genus_of(it, "A")) == "A, C" and company(it, species_of(it, "A")) == "A"
  expect company(it, genus_of(it, "B")) == "B"
  expect folders.labels_of(it.unsorted()) == "Sayle 130, Fenn 1, Okoro 402, D, E, F"
}

test "one bad row stops the good ones too" {
  it = previewed(lanternworts(), ["name,author,date,type", "Velmora alba,Ito,1950,Ito 145", "Arda"])
  expect it.after is none and it.bad().map(entry => entry.row) == [3]
}

test "correcting a tied name keeps the choice between them" {
  var before = lumped(lanternworts(), "Lund 204", "Pardoe 51")
  tied = [named(before, "Velmora serrata").id, named(before, "Velmora dentata").id]
  before.choose(tied[0], tied)
  it = imported(before, ["name,author,date", "Velmora serrata,Lund f.", "Velmora dentata,,1843-02"])
  expect naming.outcome(it, species_of(it, "Lund 204")).winner()?.author == "Lund f."
}
