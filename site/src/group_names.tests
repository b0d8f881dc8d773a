import test_tabs { css, open_tab }
import ./steps { genus_titles, lump, name_over }

with test_tabs

test "a tie goes to the botanist, who can think again" {
  set_time_limit(120s)
  tab = open_tab("/")
  expect not tab.is_visible("Reopen the tie")
  lump(tab, "Velmora serrata", "Velmora dentata")
  expect name_over(tab, "Sayle 8") == "Undecided species (Lund 204)"
  tab.click("Choose Velmora serrata")
  expect name_over(tab, "Sayle 8") == "Velmora serrata Lund, 1843"
  expect tab.texts(css(".others li"))
    .has("= Velmora dentata Pardoe, 1843 · lost the tie, by your choice")
  tab.click("Reopen the tie")
  tab.click("Choose Velmora dentata")
  tab.reload()
  expect name_over(tab, "Sayle 8") == "Velmora dentata Pardoe, 1843"
}

test "a genus's tie holds up its species, and a third name that overlaps asks afresh" {
  set_time_limit(120s)
  tab = open_tab("/")
  var offered: List<Text> = ["Choose Quillaria Dray, 1836"]
  for (name, sheet) in [("Orsina", "Ito 88"), ("Tarnia", "Varga 41")] {
    tab.click(sheet)
    tab.click("Make it a type…")
    tab.type("Name", name)
    tab.type("Author", "Wren")
    tab.type("Date", "1836-05")
    tab.click("Save")
    offered.push("Choose {name} Wren, May 1836")
    expect tab.texts(css(`[aria-label="` + sheet + `"] .tag`)) == [name]
    expect tab.texts(css(".tie button")) == offered
    expect name_over(tab, "Dray 3") == "Unnamed species (Dray 3)"
    tab.click("Choose {name}")
    expect name_over(tab, "Dray 3") == "{name} rosea (Dray) comb. nov."
  }

  tab.click("Reopen the tie")
  expect tab.texts(css(".tie button")) == offered
  expect genus_titles(tab) == ["Velmora", "Undecided genus (Dray 3)"]
}
