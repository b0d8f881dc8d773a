import test_tabs { css, open_tab, role }
import ./rules/example { lanternworts }
import ./rules/helpers { marked, transferred }
import ./steps { lump, move_sheets, pick, store }

with test_tabs

test "the checklist and its totals follow a lump of two genera" {
  tab = open_tab("/")
  expect tab.texts(css(".totals")) == ["15 names entered: 9 accepted, 5 synonyms, 1 unplaced"]
  lump(tab, "Velmora", "Quillaria")
  move_sheets(tab, ["Ito 145"], ["As a new species of", "Velmora"])
  expect tab.texts(css(".totals")) == ["15 names entered: 6 accepted, 8 synonyms, 1 unplaced"]
  expect tab.texts(css(".checklist li")) == [
    "Velmora Ashby, 1798",
    "= Quillaria Dray, 1836 · published later",
    "= Brumella Sayle, 1902 · published later",
    "Velmora aurea Ashby, 1798",
    "= Velmora flavida Merrow, 1862 · published later",
    "Velmora dentata Pardoe, 1843",
    "Velmora elegans (Varga) comb. nov. protected",
    "= Quillaria obscura Pardoe, 1851 · yields to a protected name",
    "= Quillaria elegans Varga, 1889 protected · gives the epithet",
    "Velmora montana Merrow, 1871",
    "Velmora nivalis (Sayle) comb. nov.",
    "= Quillaria montana Dray, 1840 · Velmora montana is taken",
    "= Brumella nivalis Sayle, 1902 · gives the epithet",
    "Velmora rosea (Dray) Merrow, 1865",
    "= Quillaria rosea Dray, 1836 · gives the epithet",
    "Velmora serrata Lund, 1843",
    "Unnamed species (Ito 145)",
    "? Velmora cordata Fenn, 1811 · its type is unsorted",
  ]
  expect tab.is_visible(role(:tab, "Pairings 2"))
}

test "a new pairing is listed with the name that it's based on, and its type" {
  tab = open_tab("/")
  tab.click(role(:tab, "Pairings"))
  expect tab.has_text(css(".result"), "There are no new pairings.")
  pick(tab, "Actions for Velmora dentata", ["Transfer to", "Quillaria"])
  expect tab.texts(css(".pairings p")) == [
    "Quillaria dentata (Pardoe) comb. nov.",
    "Based on Velmora dentata Pardoe, 1843",
    "Type: Pardoe 51, Little Sarn",
  ]
}

test "the outline heads each group as the checklist does, whichever name is protected" {
  set_time_limit(120s)
  start = each(lanternworts(), transferred(lanternworts(), "Dray 3", "Ashby 12"))
  protected = each("Velmora rosea", "Quillaria rosea", "Brumella", "Velmora flavida")
  tab = open_tab("/")
  store(tab, marked(start, protected, :protected))
  expect tab.texts(css(".title :is(h2, h3)")).sorted()
    == tab.texts(css(".checklist li:not(.synonym, .unplaced)")).sorted()
}
