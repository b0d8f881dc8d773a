import test_tabs { BrowserTab, css, open_tab }
import ./steps { move_sheets, name_over, pick }

with test_tabs

fn fill(tab: BrowserTab, name: Str, author: Str, date: Str) {
  tab.type("Name", name)
  tab.type("Author", author)
  tab.type("Date", date)
}

fn complaint(tab: BrowserTab) -> Text {
  tab.click("Save")
  tab.texts(css("form [role=alert]")).join("")
}

test "an unnamed species is named from one of its own sheets, which then carries the name" {
  set_time_limit(120s)
  tab = open_tab("/")
  move_sheets(tab, ["Ito 145", "Ito 152"], ["As a new species of", "Velmora"])
  tab.click("Name Unnamed species (Ito 145)")
  expect tab.value("Name") == "Velmora " and tab.value("Type specimen") == "Ito 145"
  fill(tab, "velmora Lacustris", "Ito", "2027-01")
  tab.click("Save")
  expect name_over(tab, "Ito 152") == "Velmora lacustris Ito, Jan 2027"
  move_sheets(tab, ["Ito 145"], ["To Unsorted"])
  expect name_over(tab, "Ito 152") == "Unnamed species (Ito 152)"
}

test "each mistake is explained, and an abandoned form leaves nothing behind" {
  tab = open_tab("/")
  pick(tab, "Add", ["A name…"])
  expect complaint(tab).starts_with("Write one word for a genus")
  fill(tab, "Velmora aurea", " ", "1900")
  expect complaint(tab) == "Say who published the name."
  fill(tab, "Velmora aurea", "Ito", "1900-02-30")
  expect complaint(tab) == "Write the date as 1843, 1843-05 or 1843-05-21."
  tab.type("Date", "1900")
  expect complaint(tab) == "Choose one of your specimens as the type."
  tab.type("Type specimen", "ito 88")
  tab.press("tab")
  expect complaint(tab) == "That name has already been entered."
  tab.click("Cancel")
  expect tab.is_disabled("Undo")
  pick(tab, "Add", ["A name…"])
  expect tab.value("Name") == "" and tab.count(css("form [role=alert]")) == 0
}

test "a name can be protected or deleted, but not given another type" {
  tab = open_tab("/")
  pick(tab, "Actions for Velmora aurea", ["Edit or protect a name", "Velmora flavida"])
  expect tab.is_visible("Its type is Merrow 77, and that can't be changed.")
  tab.type("Standing", "protected")
  tab.click("Save")
  expect name_over(tab, "Ashby 12") == "Velmora flavida Merrow, 1862 protected"
  pick(tab, "Actions for Velmora flavida", ["Edit or protect a name", "Velmora flavida"])
  tab.click("Delete")
  expect steps.news(tab) == [
    "Delete Velmora flavida",
    "Velmora flavida is no longer listed.",
    "Velmora aurea is accepted.",
  ]
}
