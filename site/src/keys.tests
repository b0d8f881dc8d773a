import test_tabs { open_tab, role }
import ./steps { genus_titles }

with test_tabs

test "a sheet is selected, moved and brought back by the keys, and keeps the focus" {
  tab = open_tab("/")
  tab.press_in("Dray 3", "enter")
  expect tab.is_visible("Dray 3 selected")
  tab.press("escape")
  expect not tab.is_visible("Dray 3 selected")
  tab.press("enter")
  tab.press("m")
  tab.press_in(role(:menuitem, "As a new species of"), "right")
  tab.press_in(role(:menuitem, "Velmora"), "enter")
  expect genus_titles(tab) == ["Velmora", "Brumella"] and tab.is_focused("Dray 3")
  tab.press("ctrl+z")
  expect genus_titles(tab) == ["Velmora", "Quillaria"]
  tab.press("ctrl+shift+z")
  expect genus_titles(tab) == ["Velmora", "Brumella"]
}
