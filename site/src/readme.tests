// The examples in README.md, as they're shown there.
import test_tabs { css, open_tab, role }
import ./steps { folder_jobs, import_rows, move_sheets, name_over, news, start_empty }

with test_tabs

test "moving a type into a species gives it a new pairing, and three folder jobs" {
  set_time_limit(120s)
  tab = open_tab("/")
  move_sheets(tab, ["Fenn 1"], ["Into a species", "Quillaria rosea"])
  expect name_over(tab, "Fenn 1") == "Quillaria cordata (Fenn) comb. nov."
  expect news(tab) == [
    "Move Fenn 1 to Quillaria rosea",
    "Velmora cordata gives the new pairing Quillaria cordata.",
    "Quillaria rosea becomes a synonym of Quillaria cordata.",
    "Velmora rosea becomes a synonym of Quillaria cordata.",
  ]
  tab.click(role(:tab, "Folders 3"))
  expect folder_jobs(tab) == [
    "Relabel “Quillaria rosea” as “Quillaria cordata”.",
    "Move Fenn 1 from “Velmora cordata” to “Quillaria cordata”.",
    "Take out “Velmora cordata”, which is now empty.",
  ]
}

test "two pasted tables make a checklist, with a folder to relabel" {
  set_time_limit(120s)
  tab = open_tab("/")
  start_empty(tab)
  import_rows(tab, [
    "label,folder,species",
    "Hale 1,Arda alba,Arda alba",
    "Hale 2,Arda alba,Arda alba",
    "Hale 3,Arda nana,Arda nana",
  ])
  expect steps.species_titles(tab) == ["Unnamed species (Hale 1)", "Unnamed species (Hale 3)"]
  import_rows(tab, [
    "name,author,date,type",
    "Arda,Hale,1800,Hale 1",
    "Arda alba,Hale,1850,Hale 1",
    "Arda vera,Roe,1843,Hale 2",
    "Arda nana,Roe,1860,Hale 3",
  ])
  expect tab.texts(css(".checklist li")) == [
    "Arda Hale, 1800",
    "Arda nana Roe, 1860",
    "Arda vera Roe, 1843",
    "= Arda alba Hale, 1850 · published later",
  ]
  tab.click(role(:tab, "Folders 1"))
  expect folder_jobs(tab) == ["Relabel “Arda alba” as “Arda vera”."]
}
