import json
import test_tabs { css, open_tab, role }
import ./rules/helpers { joined }
import ./steps {
  genus_titles, lump, move_sheets, name_over, pick, species_titles, store_text, stored_text,
  unsorted,
}
import ./rules/example

with test_tabs

test "lumping into a younger species renames it, and can be undone and redone" {
  tab = open_tab("/")
  expect tab.is_disabled("Undo")
  lump(tab, "Velmora serrata", "Velmora montana")
  expect name_over(tab, "Merrow 90") == "Velmora serrata Lund, 1843"
  expect steps.news(tab) == [
    "Lump Velmora serrata with Velmora montana",
    "Velmora montana becomes a synonym of Velmora serrata.",
  ]
  tab.click("Undo")
  expect steps.news(tab) == ["Undo", "Velmora montana is accepted."]
  expect species_titles(tab).size == 7
  tab.click("Redo")
  expect species_titles(tab).size == 6 and tab.is_disabled("Redo")
}

test "sheets that are split off without a type are unnamed" {
  tab = open_tab("/")
  move_sheets(tab, ["Ito 145", "Ito 152"], ["As a new species of", "Velmora"])
  expect name_over(tab, "Ito 152") == "Unnamed species (Ito 145)"
  expect tab.texts(css(".why"))
    == ["No species name has its type here, and a name can't be borrowed."]
  expect tab.count(css("[aria-pressed=true]")) == 0
}

test "a genus's name leaves with its type, and a synonym takes over" {
  tab = open_tab("/")
  pick(tab, "Actions for Quillaria rosea", ["Make a new genus"])
  expect genus_titles(tab) == ["Velmora", "Brumella", "Quillaria"]
  expect name_over(tab, "Dray 27") == "Brumella montana (Dray) comb. nov."
}

test "a move that would change nothing isn't offered" {
  tab = open_tab("/")
  move_sheets(tab, ["Fenn 1"], [])
  expect tab.is_disabled(role(:menuitem, "To Unsorted"))
  expect not tab.is_disabled(role(:menuitem, "As a new genus"))
}

test "a revision outlasts a reload, and Undo can't erase another tab's work" {
  set_time_limit(120s)
  (first, second) = (open_tab("/"), open_tab("/"))
  lump(first, "Velmora serrata", "Velmora montana")
  move_sheets(second, ["Ito 88"], ["To Unsorted"])
  expect first.is_disabled("Undo")
  first.reload()
  expect name_over(first, "Merrow 90") == "Velmora serrata Lund, 1843"
  expect unsorted(first) == ["Ito 88", "Fenn 1", "Okoro 402"]
}

test "Undo and Redo can't erase a save that this tab hasn't heard of yet" {
  set_time_limit(120s)
  button = each("Undo", "Redo")
  tab = open_tab("/")
  lump(tab, "Velmora serrata", "Velmora montana")
  if button == "Redo" { tab.click("Undo") }
  theirs = json.encode(joined(example.lanternworts(), "Fenn 1", "Dray 3"))
  store_text(tab, theirs, is_heard: false)
  tab.click(button)
  expect name_over(tab, "Dray 3") == "Quillaria cordata (Fenn) comb. nov."
  expect stored_text(tab) == theirs
}

test "a move builds on a save that this tab hasn't heard of yet" {
  set_time_limit(120s)
  tab = open_tab("/")
  lump(tab, "Velmora serrata", "Velmora dentata")
  theirs = json.encode(joined(example.lanternworts(), "Fenn 1", "Dray 3"))
  store_text(tab, theirs, is_heard: false)
  lump(tab, "Velmora montana", "Velmora aurea")
  expect name_over(tab, "Merrow 90") == "Velmora aurea Ashby, 1798"
  expect name_over(tab, "Dray 3") == "Quillaria cordata (Fenn) comb. nov."
  tab.click("Undo")
  expect steps.saved_revision(tab) == theirs and tab.is_disabled("Undo")
}
