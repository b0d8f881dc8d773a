import json
import test_tabs { BrowserTab, css, open_tab, role }
import ./rules/example { lanternworts }
import ./steps {
  fill_name, folder_jobs, lump, move_sheets, name_over, open_name, open_new_name, pick,
  respelling_notice, stored_text,
}

with test_tabs

fn complaint(tab: BrowserTab) -> Text {
  tab.click("Save")
  tab.texts(css("form [role=alert]")).join("")
}

test "an unnamed species is named from one of its own sheets, which then carries the name" {
  set_time_limit(120s)
  tab = open_tab("/")
  move_sheets(tab, ["Ito 145", "Ito 152"], ["As a new species of", "Velmora"])
  tab.click("Name Unnamed species (Ito 145)")
  expect tab.value("Name") == "Velmora " and tab.value("Type specimen") == "Ito 145"
  fill_name(tab, "velmora Lacustris", "Ito", "2027-01")
  tab.click("Save")
  expect name_over(tab, "Ito 152") == "Velmora lacustris Ito, Jan 2027"
  move_sheets(tab, ["Ito 145"], ["To Unsorted"])
  expect name_over(tab, "Ito 152") == "Unnamed species (Ito 152)"
}

test "each mistake is explained, and an abandoned form leaves nothing behind" {
  tab = open_tab("/")
  pick(tab, "Add", ["A name…"])
  expect complaint(tab).starts_with("Write one word for a genus")
  fill_name(tab, "Velmora aurea", " ", "1900")
  expect complaint(tab) == "Say who published the name."
  fill_name(tab, "Velmora aurea", "Ito", "1900-02-30")
  expect complaint(tab) == "Write the date as 1843, 1843-05 or 1843-05-21."
  tab.type("Date", "1900")
  expect complaint(tab) == "Choose one of your specimens as the type."
  tab.type("Type specimen", "ito 88")
  tab.press("tab")
  expect complaint(tab) == "That name has already been entered."
  tab.click("Cancel")
  expect tab.is_disabled("Undo")
  pick(tab, "Add", ["A name…"])
  expect tab.value("Name") == "" and tab.count(css("form [role=alert]")) == 0
}

test "a name can be protected or deleted, but not given another type" {
  tab = open_tab("/")
  open_name(tab, "Velmora aurea", "Velmora flavida")
  expect tab.is_visible("Its type is Merrow 77, and that can't be changed.")
  tab.type("Standing", "protected")
  tab.click("Save")
  expect name_over(tab, "Ashby 12") == "Velmora flavida Merrow, 1862 protected"
  open_name(tab, "Velmora flavida", "Velmora flavida")
  tab.click("Delete")
  expect steps.news(tab) == [
    "Delete Velmora flavida",
    "Velmora flavida is no longer listed.",
    "Velmora aurea is accepted.",
  ]
}

// Opens a name from All names, and types another spelling.
fn retype(tab: BrowserTab, was: Str, now: Str) {
  tab.click(role(:button, "All names"))
  tab.click("Edit {was}")
  tab.type(css("form [aria-label=Name]"), now)
}

fn save_and_close(tab: BrowserTab) {
  tab.click("Save")
  tab.click(css(".name-index [aria-label=Close]"))
}

fn checklist(tab: BrowserTab) -> List<Text> { tab.texts(css(".checklist li")) }

test "one correction respells a genus and its species, and one Undo takes it back" {
  set_time_limit(120s)
  tab = open_tab("/")
  retype(tab, "Quillaria", "Quilaria")
  expect respelling_notice(tab) == "4 species names will be respelled too."
  save_and_close(tab)
  expect steps.news(tab)
    == ["Edit Quillaria", "Quillaria is respelled Quilaria, along with 4 species names."]
  expect checklist(tab)[..8] == [
    "Quilaria Dray, 1836",
    "= Brumella Sayle, 1902 · published later",
    "Quilaria elegans Varga, 1889 protected",
    "= Quilaria obscura Pardoe, 1851 · yields to a protected name",
    "Quilaria montana Dray, 1840",
    "= Brumella nivalis Sayle, 1902 · published later",
    "Quilaria rosea Dray, 1836",
    "= Velmora rosea (Dray) Merrow, 1865 · same type, other genus",
  ]
  tab.click(role(:tab, "Pairings"))
  expect tab.has_text(css(".result"), "There are no new pairings.")
  tab.click(role(:tab, "Folders 3"))
  expect folder_jobs(tab)
    == ["elegans", "montana", "rosea"].map(it => "Relabel “Quillaria {it}” as “Quilaria {it}”.")
  tab.click("Undo")
  expect steps.saved_revision(tab) == json.encode(lanternworts()) and tab.is_disabled("Undo")
  expect steps.news(tab) == ["Undo", "Quilaria is respelled Quillaria, along with 4 species names."]
}

test "respelling a genus that's a synonym leaves no folder to relabel" {
  set_time_limit(120s)
  tab = open_tab("/")
  retype(tab, "Brumella", "Bromella")
  expect respelling_notice(tab) == "1 species name will be respelled too."
  save_and_close(tab)
  expect steps.news(tab)[1..] == ["Brumella is respelled Bromella, along with 1 species name."]
  expect checklist(tab)[4..6]
    == ["Quillaria montana Dray, 1840", "= Bromella nivalis Sayle, 1902 · published later"]
  tab.click(role(:tab, "Folders"))
  expect tab.is_visible("There's nothing to relabel or move.")
}

test "a choice in a tie outlasts a respelling, which reaches unplaced names and other genera" {
  set_time_limit(120s)
  tab = open_tab("/")
  lump(tab, "Velmora serrata", "Velmora dentata")
  tab.click("Choose Velmora dentata")
  retype(tab, "Velmora", "Welmora")
  expect respelling_notice(tab) == "7 species names will be respelled too."
  save_and_close(tab)
  expect steps.news(tab)[1..] == ["Velmora is respelled Welmora, along with 7 species names."]
  expect checklist(tab)[6..] == [
    "Quillaria rosea Dray, 1836",
    "= Welmora rosea (Dray) Merrow, 1865 · same type, other genus",
    "Welmora Ashby, 1798",
    "Welmora aurea Ashby, 1798",
    "= Welmora flavida Merrow, 1862 · published later",
    "Welmora dentata Pardoe, 1843",
    "= Welmora serrata Lund, 1843 · lost the tie, by your choice",
    "Welmora montana Merrow, 1871",
    "? Welmora cordata Fenn, 1811 · its type is unsorted",
  ]
}

test "an author that's changed with a genus's spelling is the genus's alone" {
  set_time_limit(120s)
  tab = open_tab("/")
  pick(tab, "Actions for Quillaria elegans", ["Transfer to", "Velmora"])
  retype(tab, "Quillaria", "Quilaria")
  tab.type(role(:field, "Author"), "Drey")
  save_and_close(tab)
  expect steps.news(tab)[1..] == ["Quillaria is respelled Quilaria, along with 4 species names."]
  expect checklist(tab)[0] == "Quilaria Drey, 1836"
  expect checklist(tab).has("= Quilaria elegans Varga, 1889 protected · gives the epithet")
  expect name_over(tab, "Dray 3") == "Quilaria rosea Dray, 1836"
  tab.click(role(:tab, "Pairings 1"))
  expect tab.texts(css(".pairings p"))[..2]
    == ["Velmora elegans (Varga) comb. nov.", "Based on Quilaria elegans Varga, 1889 protected"]
}

test "correcting a species respells no other name" {
  set_time_limit(120s)
  tab = open_tab("/")
  retype(tab, "Velmora aurea", "Welmora aurea")
  expect respelling_notice(tab) == ""
  save_and_close(tab)
  expect name_over(tab, "Ashby 12") == "Velmora aurea (Ashby) comb. nov."
  expect checklist(tab).filter(it => it.contains("Welmora"))
    == ["= Welmora aurea Ashby, 1798 · gives the epithet"]
}

test "the form only speaks of respelling while it has another single word" {
  set_time_limit(120s)
  tab = open_tab("/")
  open_name(tab, "Quillaria", "Quillaria")
  expect respelling_notice(tab) == ""
  for typed in [" QUILLARIA", "Quilaria alba", "Quilaria?", ""] {
    tab.type("Name", typed)
    expect respelling_notice(tab) == ""
  }

  fill_name(tab, " quilaria ", "", "")
  expect respelling_notice(tab) == "4 species names will be respelled too."
}

test "a respelling that would repeat a name is refused whole, and the form keeps what was typed" {
  set_time_limit(120s)
  tab = open_tab("/")
  retype(tab, "Velmora montana", "Quilaria montana")
  save_and_close(tab)
  saved = stored_text(tab)
  open_name(tab, "Quillaria", "Quillaria")
  fill_name(tab, "Velmora", "Drey", "1837")
  expect complaint(tab) == "That name has already been entered."
  tab.type("Name", "Quilaria")
  expect complaint(tab)
    == "Quillaria montana would become Quilaria montana, which has already been entered. Correct or delete one of the two first."
  expect ["Name", "Author", "Date"].map(it => tab.value(it)) == ["Quilaria", "Drey", "1837"]
  expect stored_text(tab) == saved
}

test "a name that's typed with a no-break space is entered with an ordinary one" {
  set_time_limit(120s)
  tab = open_tab("/")
  open_new_name(tab, "Okoro 310")
  fill_name(tab, "Velmora\u{a0}nova", "Roe", "1900")
  tab.click("Save")
  expect steps.news(tab)
    == ["Enter Velmora nova", "Velmora nova becomes a synonym of Velmora aurea."]
  expect stored_text(tab)?.contains(`{"genus":"Velmora","epithet":"nova"}`) == true
}
