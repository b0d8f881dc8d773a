import test_tabs { css, open_tab }
import ./steps { lump, name_over }

with test_tabs

test "a tie goes to the botanist, who can think again" {
  set_time_limit(120s)
  tab = open_tab("/")
  expect not tab.is_visible("Reopen the tie")
  lump(tab, "Velmora serrata", "Velmora dentata")
  expect name_over(tab, "Sayle 8") == "Undecided species (Lund 204)"
  tab.click("Choose Velmora serrata")
  expect name_over(tab, "Sayle 8") == "Velmora serrata Lund, 1843"
  expect tab.texts(css(".others li"))
    .has("= Velmora dentata Pardoe, 1843 · lost the tie, by your choice")
  tab.click("Reopen the tie")
  tab.click("Choose Velmora dentata")
  tab.reload()
  expect name_over(tab, "Sayle 8") == "Velmora dentata Pardoe, 1843"
}
