import test_tabs { css, open_tab, role }

with test_tabs

test "the table has every name, oldest first, and follows an edit" {
  tab = open_tab("/")
  tab.click(role(:button, "All names"))
  names = tab.texts(css("tbody button"))
  expect names.size == 15 and names[..3] == ["Velmora", "Velmora aurea", "Velmora cordata"]
  obscura = css("tr:has([aria-label='Edit Quillaria obscura']) > *")
  expect tab.texts(obscura) == [
    "Quillaria obscura", "Pardoe", "1851", "Pardoe 66", "ordinary", "synonym", "Quillaria elegans",
  ]
  tab.click("Edit Quillaria elegans")
  tab.type(css("form select"), "rejected")
  tab.click("Save")
  expect tab.texts(obscura)[5] == "accepted"
}
