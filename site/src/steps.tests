// What the page tests do and read, in a botanist's words.
import json
import test_tabs { BrowserTab, css, open_tab, role }
import ./rules/revision { Revision }

// Pointing moves a test to Chromium. The simulated browser would check every claim at every call,
// which takes minutes in a large revision.
pub fn open_in_chromium() -> BrowserTab {
  tab = open_tab("/")
  tab.point_at(css("h1"), 5, 5)
  tab
}

pub fn species_titles(tab: BrowserTab) -> List<Text> {
  tab.texts(css(".species h3 > :first-child"))
}

pub fn genus_titles(tab: BrowserTab) -> List<Text> { tab.texts(css(".genus h2 > :first-child")) }

// The heading of the species that holds this sheet.
pub fn name_over(tab: BrowserTab, label: Str) -> Text {
  tab.texts(css(`.species:has([aria-label="` + label + `"]) h3`)).join("")
}

pub fn unsorted(tab: BrowserTab) -> List<Text> { tab.texts(css(".unsorted .collector")) }

pub fn folder_jobs(tab: BrowserTab) -> List<Text> { tab.texts(css(".jobs li")) }

pub fn news(tab: BrowserTab) -> List<Text> { tab.texts(css(".news :is(strong, li)")) }

pub fn pick(tab: BrowserTab, menu: Str, items: [Str]) {
  tab.click(role(:button, menu))
  for item in items { tab.click(role(:menuitem, item)) }
}

pub fn move_sheets(tab: BrowserTab, labels: [Str], items: [Str]) {
  for label in labels { tab.click(role(:button, label)) }
  pick(tab, "Move", items)
}

pub fn lump(tab: BrowserTab, from: Str, into: Str) {
  pick(tab, "Actions for {from}", ["Lump with", into])
}

pub fn start_empty(tab: BrowserTab) {
  pick(tab, "File", ["Start an empty revision"])
  tab.click("Start over")
}

// The steps that begin with `open` leave a form open, for the test to fill in and save.
pub fn open_new_sheet(tab: BrowserTab) { pick(tab, "Add", ["A specimen…"]) }

pub fn open_sheet(tab: BrowserTab, label: Str) {
  tab.click(role(:button, label))
  tab.click("Edit…")
}

pub fn open_new_name(tab: BrowserTab, type_label: Str) {
  tab.click(role(:button, type_label))
  tab.click("Make it a type…")
}

pub fn open_name(tab: BrowserTab, group: Str, name: Str) {
  pick(tab, "Actions for {group}", ["Edit or protect a name", name])
}

pub fn fill_name(tab: BrowserTab, name: Str, author: Str, date: Str) {
  tab.type("Name", name)
  tab.type("Author", author)
  tab.type("Date", date)
}

pub fn add_sheet(tab: BrowserTab, label: Str) {
  open_new_sheet(tab)
  tab.type("Collector and number", label)
  tab.click("Save")
}

pub fn preview_pasted(tab: BrowserTab, rows: [Str]) {
  pick(tab, "File", ["Import a table…"])
  tab.paste("Cells from a spreadsheet", rows.join("\n"))
  tab.click("Preview")
}

pub fn import_rows(tab: BrowserTab, rows: [Str]) {
  preview_pasted(tab, rows)
  tab.click("Import")
}

// What the name's form says about the species that would follow a genus.
pub fn respelling_notice(tab: BrowserTab) -> Text { tab.texts(css("form [role=status]")).join("") }

// Writes the browser's save, as another tab would.
pub fn store_text(tab: BrowserTab, text: Str, is_heard: Bool = true) {
  tab.store(:unsent, "revision", text, is_heard: is_heard)
}

pub fn store(tab: BrowserTab, revision: Revision, is_heard: Bool = true) {
  store_text(tab, json.encode(revision), is_heard: is_heard)
}

pub fn stored_text(tab: BrowserTab) -> Text? { tab.stored(:unsent, "revision") }

// The text that's saved, without the list of changes that led to it.
pub fn saved_revision(tab: BrowserTab) -> Text? {
  (revision, changes) = (try stored_text(tab)).cut_text(`,"changes":[`)
  if changes is none { revision } else { revision + "}" }
}
