import json
import test_tabs { BrowserTab, css, open_tab, role }
import ./rules/example { lanternworts }
import ./rules/specimens { Sheet }
import ./steps {
  genus_titles, name_over, open_new_sheet, open_sheet, pick, preview_pasted, species_titles,
  start_empty, store, stored_text, unsorted,
}

with test_tabs

fn preview_file(tab: BrowserTab, bytes: [u8]) {
  pick(tab, "File", ["Import a table…"])
  tab.add_file("mine.csv", "text/csv", bytes)
  tab.drop_files(css(".drop-zone"), ["mine.csv"])
}

// The rows to add, to correct and unchanged, and the new sheets that are left in Unsorted.
fn counts(tab: BrowserTab) -> List<Text> { tab.texts(css(".stats dd")) }

fn notes(tab: BrowserTab) -> List<Text> { tab.texts(css(".preview td")) }

fn forecast(tab: BrowserTab) -> List<Text> { tab.texts(css(".foreseen li")) }

test "a revision is built from two tables, each of which is one step of Undo" {
  set_time_limit(120s)
  tab = open_tab("/")
  start_empty(tab)
  preview_pasted(tab, [
    "Label,Barcode,Locality,Folder,Species",
    `Hale 1,001,"Tor, north side",Arda alba,Arda alba`,
    "Hale 2,002,,Arda alba,arda ALBA",
    "Hale 3,003,,Arda nana,Arda nana",
    "Hale 4,004,,,Arda sp.",
  ])
  expect tab.texts(css(".stats dt")) == ["To add", "To correct", "Unchanged", "Left in Unsorted"]
  expect counts(tab) == ["4", "0", "0", "1"]
  expect tab.texts(css(".ignored")) == ["Ignored columns: Barcode"]
  expect genus_titles(tab).is_empty()
  tab.click("Import")
  unnamed: List<Text> = ["Unnamed species (Hale 1)", "Unnamed species (Hale 3)"]
  expect species_titles(tab) == unnamed

  preview_pasted(tab, [
    "name;author;date;type",
    "Arda;Hale;1800;Hale 1",
    "Arda alba;Hale;1850;Hale 1",
    "Arda vera;Roe;1843-05;hale 2",
    "Arda nana;Roe;1860;Hale 3",
  ])
  foreseen = forecast(tab)
  expect foreseen.has("Arda alba becomes a synonym of Arda vera.")
  tab.click("Import")
  expect steps.news(tab) == ["Import a table of names"] + foreseen
  expect species_titles(tab) == ["Arda vera", "Arda nana"]
  tab.click("Undo")
  expect species_titles(tab) == unnamed and tab.count(css(".tag")) == 0
  expect unsorted(tab) == ["Hale 4"]
}

test "pasted cells are counted, and are all unchanged the second time" {
  set_time_limit(120s)
  rows: List<Str> = [
    "label\tlocality\tspecies",
    "Roe 1\t\tVelmora flavida",
    "Roe 2\t\tVelmora rosea",
    "Roe 3\t\tVelmora cordata",
    "Roe 4\t\tBrumella alba",
    "Roe 5\t\tBrumella alba",
    "ito 88\tFell Top\tVelmora aurea",
  ]
  tab = open_tab("/")
  preview_pasted(tab, rows)
  expect counts(tab) == ["5", "1", "0", "1"]
  expect notes(tab) == ["7", "ito 88", "Locality “Fell Top”, was “Fell End”."]
  expect forecast(tab) == ["A species of 2 sheets has no type, so it's unnamed."]
  tab.click("Import")
  expect name_over(tab, "Roe 2") == "Quillaria rosea Dray, 1836"
  preview_pasted(tab, rows)
  expect counts(tab) == ["0", "0", "6", "0"] and forecast(tab) == ["No name changes."]
  tab.click("Import")
  expect tab.is_visible("That table had nothing to add or correct.")
  tab.click("Undo")
  expect tab.is_disabled("Undo") and name_over(tab, "Roe 2") == ""
}

test "four new species with no type get one sentence, and three get one each" {
  set_time_limit(120s)
  (epithets, expected): (List<Text>, List<Text>) = each(
    (
      ["alba", "nana", "rubra", "vera"],
      [
        "A genus of 8 sheets has no type, so it's unnamed.",
        "4 species have no type, so they're unnamed.",
      ],
    ),
    (
      ["alba", "nana", "rubra"],
      [
        "A genus of 6 sheets has no type, so it's unnamed.",
        "A species of 2 sheets has no type, so it's unnamed.",
        "A species of 2 sheets has no type, so it's unnamed.",
        "A species of 2 sheets has no type, so it's unnamed.",
      ],
    ),
  )
  tab = open_tab("/")
  start_empty(tab)
  rows = epithets.map(it => "{it} 1,Arda {it}\n{it} 2,Arda {it}")
  preview_pasted(tab, ["label,species", rows.join("\n")])
  expect forecast(tab) == expected
  tab.click("Import")
  expect steps.news(tab) == ["Import a table of specimens"] + expected
}

test "bad rows are listed, and nothing can be imported until they're mended" {
  set_time_limit(120s)
  rows: List<Str> = [
    "name,author,date,type",
    "Velmora alba,Ito,1950,Ito 145",
    "Velmora aurea,Ashby,1798,Okoro 310",
    "",
    "Velmora nana,Ito,21/05/1950,Ito 152",
    "Velmora vera,Ito,1950,Nobody 1",
    "Velmora rubra,Ito,1950,Sayle 8",
    "velmora RUBRA,Ito,1951,Sayle 8",
  ]
  tab = open_tab("/")
  preview_pasted(tab, rows)
  expect notes(tab).chunks(3).map(cells => cells.join(" | ")) == [
    "3 | Velmora aurea | Its type is Ashby 12, and that can't be changed.",
    "5 | Velmora nana | Write the date as 1843, 1843-05 or 1843-05-21.",
    "6 | Velmora vera | No specimen has the label “Nobody 1”.",
    "7 | Velmora rubra | Row 8 is for the same name.",
    "8 | velmora RUBRA | Row 7 is for the same name.",
  ]
  expect tab.is_disabled("Import") and stored_text(tab) is none
  tab.click("Back")
  expect tab.value("Cells from a spreadsheet") == rows.join("\n")
  tab.type("Cells from a spreadsheet", rows[..2].join("\n"))
  tab.click("Preview")
  expect not tab.is_disabled("Import")
  tab.click("Cancel")
  expect stored_text(tab) is none
}

test "a correction's effect on the names is shown first" {
  set_time_limit(120s)
  tab = open_tab("/")
  preview_pasted(tab, ["name,standing", "Velmora flavida,protected"])
  expect counts(tab) == ["0", "1", "0"] and tab.is_focused(css(".preview"))
  expect notes(tab) == ["2", "Velmora flavida", "Standing “protected”, was “ordinary”."]
  expect forecast(tab)
    == ["Velmora aurea becomes a synonym of Velmora flavida.", "Velmora flavida is accepted."]
  tab.click("Import")
  expect name_over(tab, "Ashby 12") == "Velmora flavida Merrow, 1862 protected"
}

test "the tables that were just downloaded change nothing" {
  set_time_limit(120s)
  tab = open_tab("/")
  open_new_sheet(tab)
  tab.type("Collector and number", "Émile 1")
  tab.type("Locality", `=Tor, "north"`)
  tab.click("Save")
  pick(tab, "File", ["Download the specimens as a table"])
  pick(tab, "File", ["Download the names as a table"])
  for (at, unchanged) in [(0, "20"), (1, "15")] {
    preview_file(tab, tab.downloads()[at].body)
    expect counts(tab)[..3] == ["0", "0", unchanged]
    tab.click("Import")
  }

  tab.click("Undo")
  expect steps.saved_revision(tab) == json.encode(lanternworts())
}

test "a table that can't be read is refused with the reason" {
  set_time_limit(120s)
  (bytes, reason): (List<u8>, Text) = each(
    (
      concat(["collector,number\nHale,1"]),
      "The first row needs the heading “label” for specimens, or “name” for names.",
    ),
    (
      concat(["label\n\"Hale 1\nHale 2"]),
      "The table can't be read at line 2: a quote isn't closed.",
    ),
    (
      concat(["label\n", [0xc9], "mile 1"]),
      "That file couldn't be read as UTF-8 text. Save it as “CSV UTF-8”, or paste its cells.",
    ),
  )
  tab = open_tab("/")
  preview_file(tab, bytes)
  expect tab.texts(css("dialog .alert")) == [reason]
  expect tab.count(css(".preview")) == 0 and stored_text(tab) is none
}

test "after another tab's change, a fresh preview is shown in place of the import" {
  set_time_limit(120s)
  tab = open_tab("/")
  preview_pasted(tab, ["label,locality", "Roe 1,Tor", "Roe 2,Tor"])
  var theirs = lanternworts()
  _ = theirs.add_specimen(Sheet { label: "Roe 1", locality: "Fell End" })
  store(tab, theirs, is_heard: each(false, true))
  tab.click("Import")
  expect tab.is_visible(stale_warning) and counts(tab) == ["1", "1", "0", "1"]
  expect stored_text(tab) == json.encode(theirs)
  tab.click("Import")
  expect unsorted(tab) == ["Fenn 1", "Okoro 402", "Roe 1", "Roe 2"]
  tab.click("Undo")
  expect steps.saved_revision(tab) == json.encode(theirs)
}

test "the keys for Undo don't reach the revision while a table is being pasted" {
  set_time_limit(120s)
  tab = open_tab("/")
  steps.lump(tab, "Velmora serrata", "Velmora montana")
  pick(tab, "File", ["Import a table…"])
  tab.press_in("Cells from a spreadsheet", "ctrl+z")
  expect species_titles(tab).size == 6
}

test "two tabs that import at once both keep their rows" {
  set_time_limit(120s)
  (first, second) = (open_tab("/"), open_tab("/"))
  preview_pasted(first, ["label", "Roe 1"])
  preview_pasted(second, ["label", "Roe 2"])
  for tab in [first, second, second] { tab.click("Import") }
  expect unsorted(first) == ["Fenn 1", "Okoro 402", "Roe 1", "Roe 2"]
}

fn locality_of(tab: BrowserTab, label: Str) -> Text {
  open_sheet(tab, label)
  locality = tab.value("Locality")
  tab.click("Cancel")
  tab.click("Deselect")
  locality
}

test "ditto marks and other lone quotes in pasted cells lose no row, and are kept as typed" {
  set_time_limit(240s)
  (heading, cells): (Text, List<Text>) = each(
    ("locality", ["Fell End", `"`, `"`]),
    ("locality", ["Fell End", `"`, "Tor"]),
    ("notes", ["Fell End", `"`, `"`]),
    ("locality", [`"Fell End`, "Tor", `51°30'26"`]),
  )
  tab = open_tab("/")
  preview_pasted(tab, [
    "label\t{heading}\tspecies",
    "Roe 1\t{cells[0]}\tVelmora aurea",
    "Roe 2\t{cells[1]}\tVelmora aurea",
    "Roe 3\t{cells[2]}\tQuillaria rosea",
  ])
  expect counts(tab) == ["3", "0", "0", "0"] and tab.count(css(".several-lines")) == 0
  tab.click("Import")
  labels = ["Roe 1", "Roe 2", "Roe 3"]
  expect labels.map(it => name_over(tab, it))
    == ["Velmora aurea Ashby, 1798", "Velmora aurea Ashby, 1798", "Quillaria rosea Dray, 1836"]
  for at, label in labels {
    expect locality_of(tab, label) == if heading == "notes" { "" } else { cells[at] }
  }
}

test "the preview names a row that has a cell of several lines, which can still be imported" {
  set_time_limit(120s)
  (separator, first_line) = each(("\t", "Fell End"), (",", "Fell End,"))
  tab = open_tab("/")
  preview_pasted(tab, [
    "label{separator}locality{separator}species",
    "Roe 1{separator}\"{first_line}",
    "north side\"{separator}Velmora aurea",
    "Roe 2{separator}51°30'26\"N{separator}Velmora aurea",
  ])
  expect counts(tab) == ["2", "0", "0", "0"]
  expect tab.texts(css(".several-lines strong")) == ["Row 2 has a cell of several lines."]
  tab.click("Import")
  expect locality_of(tab, "Roe 1") == "{first_line} north side"
  expect locality_of(tab, "Roe 2") == `51°30'26"N`
}

test "between commas, ditto marks join rows, and the preview names each row that they're in" {
  set_time_limit(120s)
  tab = open_tab("/")
  preview_pasted(tab, ["label,notes", `Roe 1,"`, `Roe 2,"`, "Roe 3", `Roe 4,"`, `Roe 5,"`])
  expect tab.texts(css(".several-lines strong")) == ["Rows 2, 4 each have a cell of several lines."]
}

test "a species cell with a no-break space sends its sheet to that species" {
  set_time_limit(120s)
  tab = open_tab("/")
  preview_pasted(tab, ["label\tspecies", "Roe 1\tVelmora\u{a0}aurea"])
  expect counts(tab) == ["1", "0", "0", "0"]
  tab.click("Import")
  expect name_over(tab, "Roe 1") == "Velmora aurea Ashby, 1798"
}

test "a row whose label is a zero-width space is bad" {
  set_time_limit(120s)
  tab = open_tab("/")
  preview_pasted(tab, ["label\tspecies", "\u{200b}\tVelmora aurea"])
  expect notes(tab).first() == "2"
    and notes(tab).last() == "Give the specimen's collector and number."
  expect tab.is_disabled("Import")
}

test "a soft hyphen is ignored in a label but spoils a name, where a zero-width space is a space" {
  set_time_limit(120s)
  tab = open_tab("/")
  preview_pasted(tab, [
    "label,locality,species",
    "I\u{ad}to 88,Tor,",
    "Roe 1,,Vel\u{ad}mora aurea",
    "Roe 2,,Velmora\u{200b}aurea",
  ])
  expect counts(tab) == ["2", "1", "0", "1"]
  tab.click("Import")
  expect locality_of(tab, "Ito 88") == "Tor"
  expect unsorted(tab) == ["Fenn 1", "Okoro 402", "Roe 1"]
  expect name_over(tab, "Roe 2") == "Velmora aurea Ashby, 1798"
}

test "rows keep their numbers past blank rows, ditto marks and a cell of several lines" {
  set_time_limit(120s)
  tab = open_tab("/")
  preview_pasted(tab, [
    "\t",
    "name\tauthor\tdate\ttype\tnotes",
    "Velmora nova\tRoe\t1900\tOkoro 310\t\"see",
    "below\"",
    "",
    "Velmora vera\t\"\t1901\tIto 145\t\"",
    "Velmora mira\tRoe\t\"\tIto 152",
  ])
  expect notes(tab) == ["5", "Velmora mira", "Write the date as 1843, 1843-05 or 1843-05-21."]
  expect tab.texts(css(".several-lines strong")) == ["Row 2 has a cell of several lines."]
  expect counts(tab) == ["2", "0", "0"] and tab.texts(css(".ignored")) == ["Ignored columns: notes"]
  expect tab.is_disabled("Import")
}
