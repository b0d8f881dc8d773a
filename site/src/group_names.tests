import test_tabs { BrowserTab, css, open_tab }
import ./steps { fill_name, genus_titles, lump, name_over, open_name, open_new_name }

with test_tabs

test "a tie goes to the botanist, who can think again" {
  set_time_limit(120s)
  tab = open_tab("/")
  expect not tab.is_visible("Reopen the tie")
  lump(tab, "Velmora serrata", "Velmora dentata")
  expect name_over(tab, "Sayle 8") == "Undecided species (Lund 204)"
  tab.click("Choose Velmora serrata")
  expect name_over(tab, "Sayle 8") == "Velmora serrata Lund, 1843"
  expect tab.texts(css(".others li"))
    .has("= Velmora dentata Pardoe, 1843 · lost the tie, by your choice")
  tab.click("Reopen the tie")
  tab.click("Choose Velmora dentata")
  tab.reload()
  expect name_over(tab, "Sayle 8") == "Velmora dentata Pardoe, 1843"
}

test "a genus's tie holds up its species, and a third name that overlaps asks afresh" {
  set_time_limit(120s)
  tab = open_tab("/")
  var offered: List<Text> = ["Choose Quillaria Dray, 1836"]
  for (name, sheet) in [("Orsina", "Ito 88"), ("Tarnia", "Varga 41")] {
    open_new_name(tab, sheet)
    fill_name(tab, name, "Wren", "1836-05")
    tab.click("Save")
    offered.push("Choose {name} Wren, May 1836")
    expect tab.texts(css(`[aria-label="` + sheet + `"] .tag`)) == [name]
    expect tab.texts(css(".tie button")) == offered
    expect name_over(tab, "Dray 3") == "Unnamed species (Dray 3)"
    tab.click("Choose {name}")
    expect name_over(tab, "Dray 3") == "{name} rosea (Dray) comb. nov."
  }

  tab.click("Reopen the tie")
  expect tab.texts(css(".tie button")) == offered
  expect genus_titles(tab) == ["Velmora", "Undecided genus (Dray 3)"]
}

fn redate(tab: BrowserTab, group: Str, name: Str, date: Str) {
  open_name(tab, group, name)
  tab.type("Date", date)
  tab.click("Save")
}

// Serrata (1843) is chosen over montana (March), and dentata (May) over serrata. Then all meet.
fn three_names_met() -> BrowserTab {
  tab = open_tab("/")
  redate(tab, "Velmora dentata", "Velmora dentata", "1843-05")
  redate(tab, "Velmora montana", "Velmora montana", "1843-03")
  lump(tab, "Velmora montana", "Velmora serrata")
  tab.click("Choose Velmora serrata")
  steps.move_sheets(tab, ["Merrow 90"], ["As a new species of", "Velmora"])
  lump(tab, "Velmora serrata", "Velmora dentata")
  tab.click("Choose Velmora dentata")
  lump(tab, "Velmora montana", "Velmora dentata")
  tab
}

// Each of the other names in the species that holds Lund 204, without the reason.
fn others(tab: BrowserTab) -> List<Text> {
  lines = tab.texts(css(`.species:has([aria-label="Lund 204"]) .others li`))
  lines.map(line => line.words().list()[..3].join(" ")).sorted()
}

test "a third name doesn't overturn a choice, and the new answer settles all three" {
  set_time_limit(240s)
  tab = three_names_met()
  expect name_over(tab, "Lund 204") == "Undecided species (Lund 204)"
  expect tab.texts(css(".tie button"))
    == ["Choose Velmora serrata Lund, 1843", "Choose Velmora montana Merrow, Mar 1843"]
  expect tab.texts(css(".totals")) == ["15 names entered: 6 accepted, 5 synonyms, 4 unplaced"]

  (chosen, other) = each(("serrata", "montana"), ("montana", "serrata"))
  tab.click("Choose Velmora {chosen}")
  for reloads in [false, true] {
    if reloads { tab.reload() }
    expect name_over(tab, "Lund 204").starts_with("Velmora {chosen} ")
    expect others(tab) == ["= Velmora dentata", "= Velmora {other}"]
  }
}

test "an answer that replaced an earlier choice outlasts reopening the tie" {
  set_time_limit(240s)
  tab = three_names_met()
  tab.click("Choose Velmora serrata")
  tab.click("Reopen the tie")
  expect tab.texts(css(".tie button"))
    == ["Choose Velmora serrata Lund, 1843", "Choose Velmora montana Merrow, Mar 1843"]
  tab.click("Choose Velmora montana")
  expect name_over(tab, "Lund 204") == "Velmora montana Merrow, Mar 1843"
  steps.move_sheets(tab, ["Merrow 90"], ["As a new species of", "Velmora"])
  expect name_over(tab, "Lund 204") == "Velmora serrata Lund, 1843" and tab.count(css(".tie")) == 0
}

test "a choice no longer holds up a name whose date has put it first" {
  set_time_limit(120s)
  tab = three_names_met()
  redate(tab, "Undecided species (Lund 204)", "Velmora serrata", "1840")
  expect name_over(tab, "Lund 204") == "Velmora serrata Lund, 1840"
  expect tab.count(css(".tie")) == 0 and not tab.is_visible("Reopen the tie")
}
