import test_tabs { BrowserTab, css, open_tab, role }
import ./steps { folder_jobs, import_rows, move_sheets, open_sheet, start_empty }

with test_tabs

fn revised() -> BrowserTab {
  tab = open_tab("/")
  tab.click(role(:tab, "Folders"))
  move_sheets(tab, ["Fenn 1"], ["Into a species", "Quillaria rosea"])
  move_sheets(tab, ["Ito 145"], ["As a new species of", "Velmora"])
  tab
}

test "the jobs are listed until they're marked as done" {
  tab = revised()
  expect folder_jobs(tab) == [
    "Relabel “Quillaria rosea” as “Quillaria cordata”.",
    "Move Fenn 1 from “Velmora cordata” to “Quillaria cordata”.",
    "Take out “Velmora cordata”, which is now empty.",
  ]
  expect tab.is_visible(role(:tab, "Folders 3"))
  tab.click("Mark all as done")
  expect tab.is_visible("There's nothing to relabel or move.")
  expect tab.texts(css(".waiting")) == ["Waiting for a name: Ito 145, Okoro 402"]
  tab.click("Undo")
  expect folder_jobs(tab).size == 3
}

fn number(text: Str?) -> Int { text?.to_int() else panic("that isn't a number") }

// The title of the bar that's at this height, on one side of the drawing.
fn bar_at(tab: BrowserTab, side: Str, y: Int) -> Text {
  for at, title in tab.texts(css("g.{side} text")) {
    bar = css("g.{side} rect:nth-of-type({at + 1})")
    top = number(tab.attribute(bar, "y"))
    if top <= y <= top + number(tab.attribute(bar, "height")) { return title }
  }

  "nothing"
}

fn thread_of(tab: BrowserTab, label: Str) -> Text {
  path = tab.attribute(css("figure path[data-tip='{label}']"), "d") else panic("it has no course")
  ["M", _, from_y, .., to_y] = path.split(' ').list() else panic("it has no ends")
  "{bar_at(tab, "from", number(from_y))} to {bar_at(tab, "to", number(to_y))}"
}

test "each thread runs from its sheet's folder to its species" {
  tab = revised()
  expect tab.count(css("figure path")) == 19
  expect tab.count(css("figure path.is-type")) == 11 and tab.count(css("figure path.changes")) == 5
  expect thread_of(tab, "Fenn 1") == "Velmora cordata to Quillaria cordata"
  expect thread_of(tab, "Ito 145") == "Velmora aurea to Unnamed species (Ito 145)"
  expect thread_of(tab, "Sayle 8") == "Velmora dentata to Velmora dentata"
  expect thread_of(tab, "Okoro 402") == "Not filed to Unsorted"
}

// The sheets are entered before their names, so their folder keeps its capitals.
fn filed_in_capitals() -> BrowserTab {
  tab = open_tab("/")
  start_empty(tab)
  import_rows(tab, [
    "label\tfolder\tspecies",
    "Roe 1\tARDA ALBA\tArda alba",
    "Roe 2\tARDA ALBA\tArda nana",
    "Roe 3\tARDA ALBA\tArda nana",
  ])
  import_rows(tab, [
    "name\tauthor\tdate\ttype",
    "Arda\tRoe\t1800\tRoe 1",
    "Arda alba\tRoe\t1800\tRoe 1",
    "Arda nana\tRoe\t1810\tRoe 2",
  ])
  tab.click(css("[role=tab]", showing: "Folders"))
  tab
}

test "a folder that has its name in other capitals is left alone, even after a sheet is edited" {
  set_time_limit(120s)
  tab = filed_in_capitals()
  jobs: List<Text> = ["Move Roe 2, Roe 3 from “ARDA ALBA” to a new folder, “Arda nana”."]
  expect folder_jobs(tab) == jobs
  open_sheet(tab, "Roe 1")
  tab.type("Locality", "Tor")
  tab.click("Save")
  expect folder_jobs(tab) == jobs
}

test "sheets that are added to a folder in any capitals lie in that one folder" {
  set_time_limit(120s)
  tab = filed_in_capitals()
  import_rows(tab, [
    "label\tfolder\tspecies",
    "Roe 4\tARDA ALBA\tArda alba",
    "Roe 5\tArda Alba\tArda nana",
  ])
  expect folder_jobs(tab)
    == ["Move Roe 2, Roe 3, Roe 5 from “ARDA ALBA” to a new folder, “Arda nana”."]
  expect tab.texts(css("g.from text")) == ["ARDA ALBA"]
  expect tab.count(css("figure path.changes")) == 3
  tab.click("Mark all as done")
  expect tab.is_visible("There's nothing to relabel or move.")
}

test "labels that differ in capitals, spaces and how their accents were typed are one folder" {
  set_time_limit(120s)
  tab = open_tab("/")
  import_rows(tab, [
    "label,folder,species",
    "Roe 1,Pr\u{ea}t \u{e0} Li\u{e8}ge,Velmora aurea",
    "Roe 2,PRE\u{302}T  A\u{300} LIE\u{300}GE,Velmora aurea",
  ])
  tab.click(role(:tab, "Folders 2"))
  expect folder_jobs(tab) == [
    "Move Roe 1, Roe 2 from “Prêt à Liège” to “Velmora aurea”.",
    "Take out “Prêt à Liège”, which is now empty.",
  ]
}

// README.md gives this as a limit.
test "an invisible character makes another folder, and a cell that has only one isn't blank" {
  set_time_limit(120s)
  tab = open_tab("/")
  import_rows(tab, [
    "label,locality,folder",
    "Okoro 310,,Velmora aurea\u{200b}",
    "Ito 88,\u{200b},\u{200b}",
  ])
  expect tab.attribute("Ito 88", "data-tip")
    == "Leaves heart, flowers pink. From \u{200b}. Filed under \u{200b}."
  tab.click(css("[role=tab]", showing: "Folders"))
  expect folder_jobs(tab).has("Take out “Velmora aurea\u{200b}”, which is now empty.")
}
