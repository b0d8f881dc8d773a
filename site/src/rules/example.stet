// The revision that a first visit shows. Its plants, people and places are all made up, and are
// chosen so that each part of the rule is one move away.
import ./dates
import ./lookup
import ./moves { Move, Target }
import ./names { Citation, Spelling, Standing }
import ./revision { Revision }
import ./specimens { Flower, Leaf, Sheet }

pub fn lanternworts() -> Revision {
  var made = Revision()
  {
    add_sheets(edit made)
    add_names(edit made)
  } catch _ {
    panic("the example repeats a label or a name")
  }

  made
}

fn add_sheets(edit made: Revision) {
  velmora = add_folder(edit made, "Velmora aurea", :new_genus, [
    sheet("Ashby 12", "Sarn Harbour", :oval, :yellow),
    sheet("Merrow 77", "Gannet Sound", :oval, :yellow),
    sheet("Okoro 310", "Sarn Harbour", :oval, :yellow),
    sheet("Ito 145", "Hollow Tarn", :round, :white),
  ])
  _ = add_folder(edit made, "Velmora serrata", velmora, [
    sheet("Lund 204", "Whin Moor", :toothed, :blue),
    sheet("Okoro 96", "Whin Moor", :toothed, :blue),
  ])
  _ = add_folder(edit made, "Velmora dentata", velmora, [
    sheet("Pardoe 51", "Little Sarn", :toothed, :blue),
    sheet("Sayle 8", "Little Sarn", :toothed, :blue),
    sheet("Ito 152", "Hollow Tarn", :round, :white),
  ])
  _ = add_folder(edit made, "Velmora montana", velmora, [
    sheet("Merrow 90", "Mount Ebb", :narrow, :yellow),
  ])

  quillaria = add_folder(edit made, "Quillaria rosea", :new_genus, [
    sheet("Dray 3", "Fell End", :heart, :pink),
    sheet("Varga 41", "Otter Beck", :heart, :pink),
    sheet("Ito 88", "Fell End", :heart, :pink),
  ])
  _ = add_folder(edit made, "Quillaria elegans", quillaria, [
    sheet("Varga 19", "Abbey Wood", :lobed, :violet),
    sheet("Pardoe 66", "Abbey Wood", :lobed, :violet),
  ])
  _ = add_folder(edit made, "Quillaria montana", quillaria, [
    sheet("Dray 27", "North Scar", :narrow, :white),
    sheet("Sayle 130", "North Scar", :narrow, :white),
  ])

  _ = made.add_specimen(Sheet {
    ..sheet("Fenn 1", "Otter Beck", :heart, :pink),
    folder: "Velmora cordata",
  })

  _ = made.add_specimen(sheet("Okoro 402", "Mount Ebb", :narrow, :yellow))
}

fn add_names(edit made: Revision) {
  add_name(edit made, "Velmora", "Ashby", "1798", "Ashby 12")
  add_name(edit made, "Quillaria", "Dray", "1836", "Dray 3")
  add_name(edit made, "Brumella", "Sayle", "1902", "Sayle 130")
  add_name(edit made, "Velmora aurea", "Ashby", "1798", "Ashby 12")
  add_name(edit made, "Velmora flavida", "Merrow", "1862", "Merrow 77")
  add_name(edit made, "Velmora serrata", "Lund", "1843", "Lund 204")
  add_name(edit made, "Velmora dentata", "Pardoe", "1843", "Pardoe 51")
  add_name(edit made, "Velmora montana", "Merrow", "1871", "Merrow 90")
  add_name(edit made, "Velmora cordata", "Fenn", "1811", "Fenn 1")
  add_name(edit made, "Quillaria rosea", "Dray", "1836", "Dray 3")
  add_name(edit made, "Velmora rosea", "(Dray) Merrow", "1865", "Dray 3")
  add_name(edit made, "Quillaria elegans", "Varga", "1889", "Varga 19", standing: :protected)
  add_name(edit made, "Quillaria obscura", "Pardoe", "1851", "Pardoe 66")
  add_name(edit made, "Quillaria montana", "Dray", "1840", "Dray 27")
  add_name(edit made, "Brumella nivalis", "Sayle", "1902", "Sayle 130")
}

fn sheet(label: Str, locality: Str, leaf: Leaf, flower: Flower) -> Sheet {
  Sheet { label, locality, leaf, flower }
}

// Adds a folder's sheets as one species, and returns its genus as a target for more.
fn add_folder(edit made: Revision, folder: Str, genus: Target, sheets: [Sheet]) -> Target {
  ids = sheets.map(it => made.add_specimen(Sheet { ..it, folder }))
  made.apply(Move { load: :sheets(ids), target: genus })
  place = made.specimen(ids[0])?.place else panic("the sheet has just been placed")
  :into(:genus(place.genus))
}

fn add_name(
  edit made: Revision,
  text: Str,
  author: Str,
  year: Str,
  type_label: Str,
  standing: Standing = :ordinary,
) {
  spelling = Spelling.parse(text) else panic("the example has a bad name")
  date = dates.parse(year) else panic("the example has a bad date")
  type_specimen =
    lookup.by_label(made.specimens, type_label)?.id else panic("the example has a bad type")
  made.add_name(Citation { spelling, author, date, standing }, type_specimen)
}
