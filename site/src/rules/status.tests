import ./example { lanternworts }
import ./helpers { citation, joined, lumped, marked, named, sheet_id, transferred }

fn fate(it: Revision, spelling: Str) -> Text {
  found = status(it, named(it, spelling))
  if found is :synonym(of, _) {
    "= {of.text()}: {found.note()}"
  } else {
    "{found.label()}: {found.note()}"
  }
}

test "each synonym says why it lost" {
  it = lanternworts()
  expect fate(it, "Velmora aurea") == "accepted: "
  expect fate(it, "Brumella") == "= Quillaria: published later"
  expect fate(it, "Quillaria obscura") == "= Quillaria elegans: yields to a protected name"
  expect fate(it, "Velmora rosea") == "= Quillaria rosea: same type, other genus"
  expect fate(joined(it, "Fenn 1", "Dray 3"), "Velmora cordata")
    == "= Quillaria cordata: gives the epithet"
  expect fate(marked(it, "Velmora aurea", :rejected), "Velmora aurea")
    == "= Velmora flavida: rejected"
  expect fate(transferred(it, "Dray 27", "Ashby 12"), "Quillaria montana")
    == "= Velmora nivalis: Velmora montana is taken"
}

test "a name is unplaced while its group has no name" {
  it = lanternworts()
  expect fate(it, "Velmora cordata") == "unplaced: its type is unsorted"
  expect fate(marked(it, "Velmora", :rejected), "Velmora")
    == "unplaced: no name in its group is eligible"
  expect fate(marked(it, "Velmora", :rejected), "Velmora flavida")
    == "unplaced: its genus has no name"
}

test "tied names are unplaced until the botanist chooses" {
  var it = lumped(lanternworts(), "Lund 204", "Pardoe 51")
  expect fate(it, each("Velmora serrata", "Velmora dentata"))
    == "unplaced: waiting for you to settle a tie"
  tied = [named(it, "Velmora serrata").id, named(it, "Velmora dentata").id]
  it.choose(tied[0], tied)
  expect fate(it, "Velmora dentata") == "= Velmora serrata: lost the tie, by your choice"
}

test "a name that was never offered in a tie isn't said to have lost it, or to be the younger" {
  var it = lanternworts()
  it.add_name(citation("Velmora verna", "1843-03"), sheet_id(it, "Okoro 96"))
  it.add_name(citation("Velmora tarda", "1843-09"), sheet_id(it, "Okoro 96"))
  tied = [named(it, "Velmora serrata").id, named(it, "Velmora verna").id]
  it.choose(tied[0], tied)
  expect fate(it, "Velmora tarda") == "= Velmora serrata: later than a name that lost the tie"
}

test "a shared type alone isn't another pairing, and a rejected pairing is named as the obstacle" {
  var it = transferred(marked(lanternworts(), "Velmora rosea", :rejected), "Dray 3", "Ashby 12")
  it.add_name(citation("Velmora carnea", "1900"), sheet_id(it, "Dray 3"))
  it.add_name(citation("Velmora rubella", "1910"), sheet_id(it, "Dray 3"))
  expect fate(it, "Quillaria rosea") == "= Velmora carnea: Velmora rosea is rejected"
  expect fate(it, "Velmora rubella") == "= Velmora carnea: published later"
}
