// What the page tests do and read, in a botanist's words.
import test_tabs { BrowserTab, css, role }

pub fn species_titles(tab: BrowserTab) -> List<Text> {
  tab.texts(css(".species h3 > :first-child"))
}

pub fn genus_titles(tab: BrowserTab) -> List<Text> { tab.texts(css(".genus h2 > :first-child")) }

// The heading of the species that holds this sheet.
pub fn name_over(tab: BrowserTab, label: Str) -> Text {
  tab.texts(css(`.species:has([aria-label="` + label + `"]) h3`)).join("")
}

pub fn news(tab: BrowserTab) -> List<Text> { tab.texts(css(".news :is(strong, li)")) }

pub fn pick(tab: BrowserTab, menu: Str, items: [Str]) {
  tab.click(role(:button, menu))
  for item in items { tab.click(role(:menuitem, item)) }
}

pub fn move_sheets(tab: BrowserTab, labels: [Str], items: [Str]) {
  for label in labels { tab.click(role(:button, label)) }
  pick(tab, "Move", items)
}

pub fn lump(tab: BrowserTab, from: Str, into: Str) {
  pick(tab, "Actions for {from}", ["Lump with", into])
}

pub fn preview_pasted(tab: BrowserTab, rows: [Str]) {
  pick(tab, "File", ["Import a table…"])
  tab.paste("Cells from a spreadsheet", rows.join("\n"))
  tab.click("Preview")
}

// What the name's form says about the species that would follow a genus.
pub fn respelling_notice(tab: BrowserTab) -> Text { tab.texts(css("form [role=status]")).join("") }

// The text that's saved, without the list of changes that led to it.
pub fn saved_revision(tab: BrowserTab) -> Text? {
  (revision, changes) = (try tab.stored(:unsent, "revision")).cut_text(`,"changes":[`)
  if changes is none { revision } else { revision + "}" }
}
