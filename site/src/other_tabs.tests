// Another tab may change the revision between the botanist's seeing it and their decision.
import format { Flat }
import json
import test_tabs { BrowserTab, css, open_tab, role, wait }
import ./rules/example { lanternworts }
import ./rules/helpers { citation, joined, lumped, marked, named, sheet_id }
import ./rules/revision { Revision }
import ./rules/saves { ChangeId, Save, most_listed }
import ./rules/specimens { Sheet }
import ./steps {
  add_sheet, fill_name, folder_jobs, import_rows, lump, name_over, open_name, open_new_name,
  open_sheet, respelling_notice, store, store_text, stored_text, unsorted,
}

with test_tabs

const warning = "Another tab has changed that since you saw it. Look at it again first."

test "a form that was left open doesn't take back another tab's protection of the name" {
  set_time_limit(120s)
  (first, second) = (open_tab("/"), open_tab("/"))
  for tab in [first, second] { open_name(tab, "Velmora aurea", "Velmora flavida") }

  second.type("Standing", "protected")
  second.click("Save")
  first.type("Author", "Merrow f.")
  first.click("Save")
  expect first.is_visible(warning) and first.value("Author") == "Merrow f."
  expect name_over(second, "Ashby 12") == "Velmora flavida Merrow, 1862 protected"
}

// Undo hands an id out again, so these two names have the same one.
test "a form that was left open doesn't put its name on another name's type" {
  set_time_limit(120s)
  var mine = lanternworts(), theirs = lanternworts()
  mine.add_name(citation("Velmora una", "1950"), sheet_id(mine, "Ito 88"))
  theirs.add_name(citation("Velmora altera", "1950"), sheet_id(theirs, "Sayle 8"))
  tab = open_tab("/")
  store(tab, mine)
  open_name(tab, "Quillaria rosea", "Velmora una")
  store(tab, theirs)
  tab.click("Save")
  expect tab.texts(css(`[aria-label="Sayle 8"] .tag`)) == ["altera"]
}

test "a genus isn't respelled until the form has counted another tab's new species" {
  set_time_limit(120s)
  is_heard = each(false, true)
  tab = open_tab("/")
  open_name(tab, "Quillaria", "Quillaria")
  tab.type("Name", "Quilaria")
  var theirs = lanternworts()
  theirs.add_name(citation("Quillaria nova", "1950"), sheet_id(theirs, "Ito 88"))
  store(tab, theirs, is_heard: is_heard)
  if not is_heard {
    tab.click("Save")
    expect tab.is_visible(warning) and stored_text(tab) == json.encode(theirs)
  }

  expect respelling_notice(tab) == "5 species names will be respelled too."
  tab.click("Save")
  expect steps.saved_revision(tab)
    == json.encode(theirs).replace(`"genus":"Quillaria"`, `"genus":"Quilaria"`)
}

test "a respelling keeps one tab's edit of a species, and isn't taken back by another's" {
  set_time_limit(120s)
  (first, second, third) = (open_tab("/"), open_tab("/"), open_tab("/"))
  open_name(first, "Quillaria rosea", "Quillaria rosea")
  open_name(second, "Quillaria", "Quillaria")
  open_name(third, "Quillaria montana", "Quillaria montana")
  second.type("Name", "Quilaria")
  for tab in [first, third] { tab.type("Author", "Drey") }
  for tab in [first, second, third] { tab.click("Save") }
  expect third.is_visible(warning)
  expect name_over(first, "Dray 3") == "Quilaria rosea Drey, 1836"
  expect name_over(first, "Dray 27") == "Quilaria montana Dray, 1840"
}

test "another tab's change clears the selection and the foot of the page" {
  set_time_limit(120s)
  (first, second) = (open_tab("/"), open_tab("/"))
  add_sheet(first, "Roe 1")
  for label in ["Ito 88", "Varga 41"] { first.click(label) }
  selected = css(".sheets [aria-pressed=true]")
  expect first.count(selected) == 2
  lump(second, "Velmora serrata", "Velmora montana")
  expect name_over(first, "Merrow 90") == "Velmora serrata Lund, 1843"
  expect first.count(selected) == 0
  expect steps.news(first) == ["Drag a sheet, a species or a genus onto another group."]
}

test "folder jobs that were never shown aren't marked as done" {
  set_time_limit(120s)
  tab = open_tab("/")
  tab.click(role(:tab, "Folders"))
  lump(tab, "Velmora serrata", "Velmora montana")
  theirs = joined(lanternworts(), "Fenn 1", "Dray 3")
  store(tab, theirs, is_heard: false)
  tab.click("Mark all as done")
  expect tab.is_visible(warning)
  expect folder_jobs(tab).has("Relabel “Quillaria rosea” as “Quillaria cordata”.")
}

// Each thing that can be decided about a part of the revision, and the control that decides it.
table Decision     | control: Str {
  enter_name       | "Save"
  correct_name     | "Save"
  delete_name      | "Delete"
  correct_specimen | "Save"
  delete_specimen  | "Delete"
  move             | "To Unsorted"
  choose           | "Choose Velmora serrata"
  reopen           | "Reopen the tie"
  finish_jobs      | "Mark all as done"
}

// A revision with a tie and some folder jobs.
fn Decision.start(self) -> Revision {
  var it = joined(lumped(lanternworts(), "Lund 204", "Pardoe 51"), "Fenn 1", "Dray 3")
  tied = [named(it, "Velmora serrata").id, named(it, "Velmora dentata").id]
  if self == :reopen { it.choose(tied[0], tied) }
  it
}

// Goes as far as the last click.
fn Decision.prepare(self, tab: BrowserTab, start: Revision) {
  store(tab, start)
  match self {
    :enter_name => {
      open_new_name(tab, "Ito 88")
      fill_name(tab, "Orsina", "Wren", "1950")
    }
    :correct_name | :delete_name => {
      open_name(tab, "Velmora aurea", "Velmora flavida")
      tab.type("Author", "Wren")
    }
    :correct_specimen | :delete_specimen => {
      open_sheet(tab, "Ito 88")
      tab.type("Locality", "Moor")
    }
    :move => {
      tab.click("Ito 88")
      tab.click(role(:button, "Move"))
    }
    :choose | :reopen => {}
    :finish_jobs => tab.click(css("[role=tab]", showing: "Folders"))
  }
}

// What's saved in the end, if another tab's save slips in before the last click.
fn Decision.saved_after(self, theirs: Str, is_heard: Bool = false) -> Text? {
  tab = open_tab("/")
  @prepare(tab, @start())
  store_text(tab, theirs, is_heard: is_heard)
  tab.click(@control)
  steps.saved_revision(tab)
}

test "no decision lands on other plants that have the same ids" {
  set_time_limit(240s)
  decision = each(Decision.all)
  theirs = json.encode(decision.start())
    .replace(`"label":"`, `"label":"Herb. `)
    .replace(`"epithet":"`, `"epithet":"sub`)
  expect decision.saved_after(theirs) == theirs
}

test "no form takes back a field that another tab has changed" {
  set_time_limit(240s)
  (decision, was, now) = each(
    (Decision.correct_name, "flavida", "flava"),
    (Decision.correct_name, `"Merrow"`, `"Merrow f."`),
    (Decision.correct_name, "1862", "1790"),
    (Decision.delete_name, `"ordinary"`, `"protected"`),
    (Decision.correct_specimen, "Ito 88", "Ito 89"),
    (Decision.correct_specimen, "Fell End", "Fell Side"),
    (Decision.correct_specimen, "Quillaria rosea", "Quillaria cordata"),
    (Decision.correct_specimen, "heart", "oval"),
    (Decision.delete_specimen, "pink", "white"),
  )
  theirs = json.encode(decision.start()).replace(was, now)
  expect decision.saved_after(theirs, is_heard: true) == theirs
}

test "every decision goes ahead beside another tab's work on something else" {
  set_time_limit(240s)
  decision = each(Decision.all)
  var theirs = marked(decision.start(), "Brumella", :rejected)
  _ = theirs.add_specimen(Sheet { label: "Wren 9" })

  alone = open_tab("/", browser: "another")
  decision.prepare(alone, theirs)
  alone.click(decision.control)
  expect steps.saved_revision(alone) != json.encode(theirs)
  expect decision.saved_after(json.encode(theirs)) == steps.saved_revision(alone)
}

// A busy tab hears of another's save only when it's done, which may be after it has saved too. Tabs
// in separate browsers stand in for that, until `meet` tells each what the other has stored.
fn busy_tabs(start: Revision) -> (BrowserTab, BrowserTab) {
  tabs = (open_tab("/", browser: "first"), open_tab("/", browser: "second"))
  for tab in [tabs.0, tabs.1] { store(tab, start) }
  tabs
}

// Where both have stored something under one key, the later tab's stays.
fn meet(earlier: BrowserTab, later: BrowserTab) {
  for (from, to) in [(later, earlier), (earlier, later)] {
    for key in from.stored_keys(:unsent) { to.store(:unsent, key, from.stored(:unsent, key)) }
  }
}

fn named_as_lost(tab: BrowserTab) -> List<Text> { tab.texts(css(".lost li")) }

test "when two tabs save at once, both say which sheet wasn't kept, until that's dismissed" {
  set_time_limit(120s)
  (first, second) = busy_tabs(Revision())
  add_sheet(first, "One")
  add_sheet(second, "Two")
  meet(first, second)
  for tab in [first, second] {
    expect unsorted(tab) == ["Two"]
    expect named_as_lost(tab) == ["Add One to Unsorted"]
  }

  add_sheet(second, "Three")
  second.reload()
  expect named_as_lost(second) == ["Add One to Unsorted"]
  second.click("Dismiss")
  expect named_as_lost(second) == []
  second.reload()
  expect named_as_lost(second) == []
}

test "a lost Undo is named too, and a notice that's dismissed in one tab goes from the others" {
  set_time_limit(120s)
  (first, second) = busy_tabs(lanternworts())
  lump(first, "Velmora serrata", "Velmora montana")
  wait(1s)
  first.click("Undo")
  import_rows(second, ["label", "Roe 1"])
  meet(first, second)
  third = open_tab("/", browser: "second")
  for tab in [first, second, third] {
    expect tab.is_visible("These changes weren't kept.")
    expect named_as_lost(tab) == ["Lump Velmora serrata with Velmora montana", "Undo"]
  }

  expect first.is_disabled("Undo") and first.is_disabled("Redo")
  third.click("Dismiss")
  expect named_as_lost(second) == [] and not second.is_disabled("Undo")
  expect unsorted(second) == ["Fenn 1", "Okoro 402", "Roe 1"]
}

test "whatever was decided, it's named if another tab's save has taken its place" {
  set_time_limit(240s)
  decision = each(Decision.all)
  (mine, theirs) = busy_tabs(decision.start())
  decision.prepare(mine, decision.start())
  mine.click(decision.control)
  told = steps.news(mine)[0]
  add_sheet(theirs, "Wren 9")
  meet(mine, theirs)
  expect named_as_lost(mine) == [told] and named_as_lost(theirs) == [told]
}

test "however many sheets each tab has added, each is either kept or named, and never both" {
  set_time_limit(240s)
  (first, second) = busy_tabs(Revision())
  var labels = List<Text>()
  for round in 0..2 {
    (by_first, by_second) = if round == 0 { each((1, 2), (2, 1)) } else { each((0, 1), (1, 1)) }
    for at in 0..by_first + by_second {
      labels.push("Roe {labels.size}")
      add_sheet(if at < by_first { first } else { second }, labels[labels.size - 1])
      wait(1s)
    }

    meet(first, second)
    for tab in [first, second] {
      kept = unsorted(tab)
      expect named_as_lost(tab)
        == labels.filter(it => not kept.has(it)).map(it => "Add {it} to Unsorted")
    }
  }
}

test "tabs that take turns lose nothing, and aren't told that they have" {
  set_time_limit(120s)
  (first, second) = (open_tab("/"), open_tab("/"))
  add_sheet(first, "One")
  add_sheet(second, "Two")
  add_sheet(second, "Three")
  for button in ["Undo", "Redo", "Undo"] { second.click(button) }
  for tab in [first, second] {
    expect unsorted(tab) == ["Fenn 1", "Okoro 402", "One", "Two"]
    expect named_as_lost(tab) == []
  }
}

test "old changes stop being listed without seeming lost, and a lost one is still named" {
  set_time_limit(120s)
  tab = open_tab("/")
  ids = List.filled_by(most_listed, at => "{at}")
  changes = ids.map(id => ChangeId(id))
  store_text(tab, json.encode(Save { revision: Flat(Revision()), changes }))
  for id in ids + ["lost"] { tab.store(:unsent, "revision.change.{id}", "Change {id}") }
  for label in ["One", "Two"] { add_sheet(tab, label) }
  tab.reload()
  expect named_as_lost(tab) == ["Change lost"]
  expect tab.stored_keys(:unsent).count(it => it.starts_with("revision.change.")) == most_listed + 1
}

test "a save by an older version of the page is built on, and raises no alarm" {
  set_time_limit(120s)
  tab = open_tab("/")
  add_sheet(tab, "One")
  var theirs = json.decode<Revision>(stored_text(tab) else "")
  _ = theirs.add_specimen(Sheet { label: "Two" })
  store(tab, theirs)
  expect named_as_lost(tab) == []
  add_sheet(tab, "Three")
  tab.reload()
  expect unsorted(tab) == ["Fenn 1", "Okoro 402", "One", "Two", "Three"]
  expect named_as_lost(tab) == []
}
