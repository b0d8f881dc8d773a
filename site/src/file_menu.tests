import test_tabs { BrowserTab, css, open_tab, role }
import ./steps {
  fill_name, folder_jobs, genus_titles, lump, move_sheets, name_over, pick, start_empty, store_text,
}

with test_tabs

fn open_file(tab: BrowserTab, bytes: [u8]) {
  pick(tab, "File", ["Open a revision…"])
  tab.add_file("mine.json", "application/json", bytes)
  tab.drop_files(css(".drop-zone"), ["mine.json"])
}

test "the report has the checklist, the pairings and the folders" {
  tab = open_tab("/")
  pick(tab, "Actions for Velmora dentata", ["Transfer to", "Quillaria"])
  pick(tab, "File", ["Download the report"])
  text = tab.downloads()[0].body.utf8_lossy()
  expect text.starts_with("""
    CHECKLIST
    Quillaria Dray, 1836
      = Brumella Sayle, 1902 [published later]
      Quillaria dentata (Pardoe) comb. nov.
        = Velmora dentata Pardoe, 1843 [gives the epithet]
    """)
  expect text.ends_with("""
      Velmora serrata Lund, 1843

    UNPLACED NAMES
    ? Velmora cordata Fenn, 1811 [its type is unsorted]

    NEW PAIRINGS
    Quillaria dentata (Pardoe) comb. nov.
      Based on Velmora dentata Pardoe, 1843
      Type: Pardoe 51, Little Sarn

    FOLDERS, IN THIS ORDER
    [ ] Relabel “Velmora dentata” as “Quillaria dentata”.

    SHEETS WAITING FOR A NAME
    Fenn 1, Otter Beck
    Okoro 402, Mount Ebb

    """)
  pick(tab, "File", ["Copy the report"])
  expect tab.copied() == text
}

test "the two tables are downloaded as they now stand, with the mark that keeps their accents" {
  set_time_limit(120s)
  tab = open_tab("/")
  pick(tab, "Actions for Quillaria elegans", ["Transfer to", "Velmora"])
  pick(tab, "File", ["Download the specimens as a table"])
  pick(tab, "File", ["Download the names as a table"])
  expect tab.downloads().map(it => it.name) == ["specimens.csv", "names.csv"]
  expect tab.downloads().all(it => it.body.starts_with([0xef, 0xbb, 0xbf]))
  expect tab.downloads()[0].body
    .contains("\nVarga 19,Abbey Wood,Quillaria elegans,Velmora elegans,Quillaria elegans\r")
  expect tab.downloads()[1].body
    .contains("\nQuillaria elegans,Varga,1889,protected,Varga 19,synonym,Velmora elegans\r")
}

test "a saved file brings back the revision, with its choices" {
  set_time_limit(120s)
  tab = open_tab("/")
  lump(tab, "Velmora serrata", "Velmora dentata")
  tab.click("Choose Velmora dentata")
  pick(tab, "File", ["Save the revision to a file"])
  pick(tab, "File", ["Restore the example"])
  tab.click("Start over")
  expect name_over(tab, "Lund 204") == "Velmora serrata Lund, 1843"
  open_file(tab, tab.downloads()[0].body)
  expect name_over(tab, "Lund 204") == "Velmora dentata Pardoe, 1843"
}

test "nothing replaces the revision without saying when Undo can't bring it back" {
  set_time_limit(120s)
  tab = open_tab("/")
  pick(tab, "File", [each("Open a revision…", "Start an empty revision", "Restore the example")])
  for limit in ["leave the page", "another tab", "200 more changes", "save it to a file"] {
    expect tab.has_text(css("dialog[open]"), limit)
  }
}

test "a damaged file or save is reported, and changes nothing" {
  tab = open_tab("/")
  open_file(
    tab,
    json.encode(example.lanternworts()).replace(`"type_specimen":1,`, `"type_specimen":0,`),
  )
  expect tab.is_visible("That isn't a revision that this page saved, or it has been damaged.")
  tab.click("Cancel")
  expect tab.is_disabled("Undo")
  store_text(tab, "[")
  expect tab.is_visible("Your saved revision couldn't be read, so this is the example.")
}

test "a save that repeats a label is refused, and is set aside before it's written over" {
  tab = open_tab("/")
  edited = json.encode(example.lanternworts()).replace("Merrow 77", "Ashby 12")
  store_text(tab, edited)
  expect tab.is_visible("Your saved revision couldn't be read, so this is the example.")
  move_sheets(tab, ["Ito 88"], ["To Unsorted"])
  expect tab.stored(:unsent, "revision.unread") == edited
}

type Sequel = nothing | reload | move | move_and_reload | start_over | move_in_another_tab

test "a save that can't be read can still be downloaded, whatever is done next" {
  set_time_limit(240s)
  tab = open_tab("/")
  pick(tab, "File", [])
  expect not tab.is_visible("Download the unreadable save")
  tab.press("escape")

  damaged = json.encode(example.lanternworts()).replace("Merrow 77", "Ashby 12")
  store_text(tab, damaged)
  sequel = each(Sequel.all)
  match sequel {
    :nothing | :reload => {}
    :move | :move_and_reload => lump(tab, "Velmora serrata", "Velmora montana")
    :move_in_another_tab => lump(open_tab("/"), "Velmora serrata", "Velmora montana")
    :start_over => start_empty(tab)
  }

  if sequel is :reload | :move_and_reload { tab.reload() }
  pick(tab, "File", ["Download the unreadable save"])
  expect tab.downloads()[0].body.utf8_lossy() == damaged
}

test "the botanist's own work isn't called the example when a save goes bad" {
  tab = open_tab("/")
  lump(tab, "Velmora serrata", "Velmora montana")
  store_text(tab, "[")
  expect name_over(tab, "Merrow 90") == "Velmora serrata Lund, 1843"
  expect tab.is_visible("Your saved revision couldn't be read, so this is the last one that could.")
}

test "a revision can be built from nothing" {
  set_time_limit(120s)
  tab = open_tab("/")
  start_empty(tab)
  expect tab.is_visible("The checklist fills up as you enter names and group specimens.")
  tab.click("Add a specimen")
  tab.type("Collector and number", "Wren 1")
  tab.click("Save")
  move_sheets(tab, ["Wren 1"], ["As a new genus"])
  for (rank, name) in [("genus", "Orsina"), ("species", "Orsina alba")] {
    tab.click("Name Unnamed {rank} (Wren 1)")
    fill_name(tab, name, "Wren", "1999")
    tab.click("Save")
  }

  expect tab.texts(css(".checklist li")) == ["Orsina Wren, 1999", "Orsina alba Wren, 1999"]
  tab.click(role(:tab, "Folders 1"))
  expect folder_jobs(tab) == ["File Wren 1 in a new folder, “Orsina alba”."]
  for _ in 0..5 { tab.click("Undo") }
  expect genus_titles(tab) == ["Velmora", "Quillaria"]
}
