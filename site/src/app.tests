import test_tabs { css, open_tab, role }
import ./steps { lump, unsorted }

with test_tabs

test "a first visit shows the example, with its types tagged and its synonyms explained" {
  tab = open_tab("/")
  expect tab.texts(css(".genus h2")) == ["Velmora Ashby, 1798", "Quillaria Dray, 1836"]
  expect tab.texts(css(".species h3")) == [
    "Velmora aurea Ashby, 1798",
    "Velmora serrata Lund, 1843",
    "Velmora dentata Pardoe, 1843",
    "Velmora montana Merrow, 1871",
    "Quillaria rosea Dray, 1836",
    "Quillaria elegans Varga, 1889 protected",
    "Quillaria montana Dray, 1840",
  ]
  expect tab.texts(css(".others li")) == [
    "= Velmora flavida Merrow, 1862 · published later",
    "= Brumella Sayle, 1902 · published later",
    "= Velmora rosea (Dray) Merrow, 1865 · same type, other genus",
    "= Quillaria obscura Pardoe, 1851 · yields to a protected name",
    "= Brumella nivalis Sayle, 1902 · published later",
  ]
  expect unsorted(tab) == ["Fenn 1", "Okoro 402"]
  expect tab.texts(css(".tag")).join(" ")
    == "cordata aurea Velmora flavida serrata dentata montana rosea Quillaria elegans obscura montana nivalis Brumella"
}

test "on a phone, the header keeps to one row and every section fits" {
  tab = open_tab("/")
  tab.resize(360, 740)
  lump(tab, "Velmora", "Quillaria")
  expect tab.bounding_box(css(".masthead")).height < 60
  for section in ["Checklist", "Pairings 2", "Folders 3", "Outline"] {
    tab.click(role(:tab, section))
    expect not tab.overflows_horizontally(css("html"))
      and not tab.overflows_horizontally(css(".panel"))
  }
}

test "random use never breaks the page" {
  set_time_limit(240s)
  open_tab("/").run_random_steps(80)
}
