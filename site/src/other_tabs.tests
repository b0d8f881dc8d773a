// Another tab may change the revision between the botanist's seeing it and their decision.
import json
import test_tabs { BrowserTab, css, open_tab, role }
import ./rules/example { lanternworts }
import ./rules/helpers { citation, joined, sheet_id }
import ./steps { lump, name_over, pick }

with test_tabs

fn edit_name(tab: BrowserTab, group: Str, name: Str) {
  pick(tab, "Actions for {group}", ["Edit or protect a name", name])
}

test "a form that was left open doesn't take back another tab's protection of the name" {
  set_time_limit(120s)
  (first, second) = (open_tab("/"), open_tab("/"))
  for tab in [first, second] { edit_name(tab, "Velmora aurea", "Velmora flavida") }

  second.type("Standing", "protected")
  second.click("Save")
  first.type("Author", "Merrow f.")
  first.click("Save")
  expect name_over(second, "Ashby 12") == "Velmora flavida Merrow, 1862 protected"
}

// Undo hands an id out again, so these two names have the same one.
test "a form that was left open doesn't put its name on another name's type" {
  set_time_limit(120s)
  var mine = lanternworts(), theirs = lanternworts()
  mine.add_name(citation("Velmora una", "1950"), sheet_id(mine, "Ito 88"))
  theirs.add_name(citation("Velmora altera", "1950"), sheet_id(theirs, "Sayle 8"))
  tab = open_tab("/")
  tab.store(:unsent, "revision", json.encode(mine))
  edit_name(tab, "Quillaria rosea", "Velmora una")
  tab.store(:unsent, "revision", json.encode(theirs))
  tab.click("Save")
  expect tab.texts(css(`[aria-label="Sayle 8"] .tag`)) == ["altera"]
}

test "folder jobs that were never shown aren't marked as done" {
  set_time_limit(120s)
  tab = open_tab("/")
  tab.click(role(:tab, "Folders"))
  lump(tab, "Velmora serrata", "Velmora montana")
  theirs = joined(lanternworts(), "Fenn 1", "Dray 3")
  tab.store(:unsent, "revision", json.encode(theirs), is_heard: false)
  tab.click("Mark all as done")
  expect tab.texts(css(".jobs li")).has("Relabel “Quillaria rosea” as “Quillaria cordata”.")
}
