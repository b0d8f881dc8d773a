import test_tabs { css, open_tab, role }
import ./rules/helpers { citation, genus_of }
import ./rules/moves { Move, Target }
import ./rules/revision { Revision }
import ./rules/specimens { Sheet }
import ./steps { lump, open_in_chromium, open_name, preview_pasted, store }

with test_tabs

fn word(number: Int) -> Text { "{Char(u8(97 + number / 26))}{Char(u8(97 + number % 26))}" }

// Five genera of 30 species, each of which has four sheets, an accepted name and a synonym.
fn monograph() -> Revision {
  var made = Revision()
  for number in 0..150 {
    (genus, is_first) = ("Genus{word(number / 30)}", number % 30 == 0)
    folder = "{genus} old{word(number)}"
    ids = List.filled_by(4, at => made.add_specimen(Sheet { label: "Ito {number}-{at}", folder }))
    target: Target = if is_first { :new_genus } else { :into(genus_of(made, "Ito {number - 1}-0")) }
    made.apply(Move { load: :sheets(ids), target })
    if is_first { made.add_name(citation(genus, "{1700 + number}"), ids[0]) }
    made.add_name(citation(folder, "{1700 + number}"), ids[0])
    made.add_name(citation("{genus} new{word(number)}", "1900"), ids[1])
  }

  made
}

test "a revision of 600 specimens can be worked on" {
  set_time_limit(240s)
  tab = open_in_chromium()
  store(tab, monograph())
  lump(tab, "Genusaa oldab", "Genusaa oldaa")
  lump(tab, "Genusab", "Genusaa")
  expect tab.texts(css(".totals")) == ["305 names entered: 123 accepted, 182 synonyms, 0 unplaced"]
  tab.click(role(:tab, "Folders 32"))
  expect tab.count(css("figure path")) == 600
}

test "a genus with 60 species names is respelled in one sentence" {
  set_time_limit(240s)
  tab = open_in_chromium()
  store(tab, monograph())
  open_name(tab, "Genusab", "Genusab")
  tab.type("Name", "Arda")
  tab.click("Save")
  expect steps.news(tab)[1..] == ["Genusab is respelled Arda, along with 60 species names."]
  expect tab.is_visible(role(:tab, "Folders 30"))
}

test "a table of 2,000 specimens can be imported, and imported again" {
  set_time_limit(240s)
  tab = open_in_chromium()
  rows = List.filled_by(2000, at => "Émile {at}\tGenus{word(at % 10)} sp{word(at % 500)}")
  cells = "label\tspecies\n" + rows.join("\n")
  preview_pasted(tab, [cells])
  expect tab.texts(css(".stats dd")) == ["2,000", "0", "0", "0"]
  tab.click("Import")
  expect [".genus", ".species", ".specimen"].map(it => tab.count(css(it))) == [12, 507, 2019]
  expect steps.news(tab)[1..] == [
    "10 genera have no type, so they're unnamed.",
    "500 species have no type, so they're unnamed.",
  ]
  preview_pasted(tab, [cells])
  expect tab.texts(css(".stats dd")) == ["0", "0", "2,000", "0"]
}
