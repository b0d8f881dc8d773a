import json
import test_tabs { css, open_tab, role }
import ./rules/example { lanternworts }
import ./steps { add_sheet, move_sheets, open_new_sheet, open_sheet, store_text, unsorted }

with test_tabs

test "a new specimen arrives unsorted, and its folder counts however it was typed" {
  tab = open_tab("/")
  open_new_sheet(tab)
  tab.click("Save")
  expect tab.is_visible("Give the specimen's collector and number.")
  tab.type("Folder", " velmora  Aurea")
  tab.type("Collector and number", "Ito 88 ")
  tab.click("Save")
  expect tab.is_visible("Another specimen has that collector and number.")
  tab.type("Collector and number", "Ito 89")
  tab.click("Save")
  expect unsorted(tab) == ["Fenn 1", "Okoro 402", "Ito 89"]
  move_sheets(tab, ["Ito 89"], ["Into a species", "Velmora aurea"])
  tab.click(role(:tab, "Folders"))
  expect tab.is_visible("There's nothing to relabel or move.")
}

test "a type can be relabeled but not deleted, and any other sheet can go" {
  tab = open_tab("/")
  open_sheet(tab, "Fenn 1")
  tab.click("Delete")
  expect tab.is_visible("This specimen is a type, so it has to stay for as long as its names do.")
  tab.type("Collector and number", "Fenn 7")
  tab.click("Save")
  open_sheet(tab, "Okoro 402")
  tab.click("Delete")
  expect tab.texts(css(".unsorted :is(.collector, .tag)")) == ["Fenn 7", "cordata"]
}

test "a refused deletion keeps what was typed, which can still be saved" {
  set_time_limit(120s)
  tab = open_tab("/")
  open_sheet(tab, "Ashby 12")
  tab.type("Locality", "Tor")
  tab.click("Delete")
  expect tab.is_visible("This specimen is a type, so it has to stay for as long as its names do.")
  expect tab.value("Locality") == "Tor"
  tab.click("Save")
  expect steps.news(tab) == ["Edit Ashby 12", "No name changes."]
  expect tab.attribute("Ashby 12", "data-tip")?.contains(" From Tor. ") == true
}

test "a form whose specimen another tab has deleted says so" {
  set_time_limit(120s)
  (first, second) = (open_tab("/"), open_tab("/"))
  for tab in [first, second] { open_sheet(tab, "Okoro 402") }

  second.click("Delete")
  first.click("Save")
  expect first.is_visible("That has been deleted, perhaps in another tab.")
}

test "a label isn't taken twice for the sake of a second space" {
  tab = open_tab("/")
  add_sheet(tab, "Ito  88")
  expect tab.texts(css(".collector")).count(label => label == "Ito 88") == 1
  expect tab.is_visible("Another specimen has that collector and number.")
}

test "a folder that isn't labeled with a name keeps its capitals" {
  tab = open_tab("/")
  open_sheet(tab, "Okoro 402")
  tab.type("Folder", "Loan NY")
  tab.press("enter")
  expect tab.attribute("Okoro 402", "data-tip")
    == "Leaves narrow, flowers yellow. From Mount Ebb. Filed under Loan NY."
}

test "a label that's a zero-width space is missing, though a saved revision may have one" {
  set_time_limit(120s)
  tab = open_tab("/")
  open_new_sheet(tab)
  tab.paste("Collector and number", "\u{200b}")
  tab.click("Save")
  expect tab.is_visible("Give the specimen's collector and number.")
  tab.click("Cancel")

  store_text(tab, json.encode(lanternworts()).replace("Okoro 402", "\u{200b}"))
  expect unsorted(tab).size == 2 and tab.count(css(".dock .alert")) == 0
}
