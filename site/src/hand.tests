import test_tabs { BrowserTab, css, open_blank_tab, open_tab, role, wait }
import ./steps { genus_titles, name_over, species_titles, unsorted }

with test_tabs

fn wide_tab() -> BrowserTab {
  tab = open_tab("/")
  tab.resize(1440, 1000)
  tab
}

// Picks up a sheet, and holds it over another.
fn hold(tab: BrowserTab, label: Str, over: Str) {
  tab.point_at(role(:button, label), 30, 30)
  tab.pointer_down()
  tab.point_at(role(:button, label), 45, 45)
  tab.point_at(role(:button, over), 30, 30)
}

test "a drag says what it would do, and the drop does just that" {
  tab = wide_tab()
  hold(tab, "Fenn 1", "Ito 88")
  forecast = tab.texts(css(".forecast :is(strong, li)"))
  expect forecast == [
    "Move Fenn 1 to Quillaria rosea",
    "Velmora cordata gives the new pairing Quillaria cordata.",
    "Quillaria rosea becomes a synonym of Quillaria cordata.",
    "Velmora rosea becomes a synonym of Quillaria cordata.",
  ]
  expect name_over(tab, "Ito 88") == "Quillaria rosea Dray, 1836"
  tab.pointer_up()
  expect name_over(tab, "Fenn 1") == "Quillaria cordata (Fenn) comb. nov."
  expect steps.news(tab) == forecast and tab.count(css(".forecast")) == 0
}

test "a drag changes nothing if it's escaped, or dropped at home or outside" {
  tab = wide_tab()
  hold(tab, "Dray 3", "Lund 204")
  tab.press("escape")
  expect tab.count(css(".forecast")) == 0
  tab.pointer_up()
  hold(tab, "Dray 3", "Dray 3")
  tab.pointer_up()
  hold(tab, "Dray 3", "Lund 204")
  tab.point_at(css("h1"), 5, 5)
  tab.pointer_up()
  expect tab.is_disabled("Undo") and tab.count(css(".sheets [aria-pressed=true]")) == 0
}

test "selected sheets are dragged together, and an unselected one goes alone" {
  tab = wide_tab()
  tab.click("Ito 145")
  tab.click("Ito 152")
  tab.drag("Ito 152", css(".genus:first-child .vacancy"))
  expect name_over(tab, "Ito 152") == "Unnamed species (Ito 145)"
  tab.click("Fenn 1")
  tab.drag("Okoro 402", "Merrow 90")
  expect unsorted(tab) == ["Fenn 1"]
}

test "a species or a genus is dragged by its heading" {
  tab = wide_tab()
  tab.drag(css("h3 i", text: "Velmora serrata"), css(".genus:last-child .vacancy"))
  expect name_over(tab, "Okoro 96") == "Quillaria serrata (Lund) comb. nov."
  tab.drag(css("h3 i", text: "Velmora montana"), "Sayle 8")
  expect name_over(tab, "Merrow 90") == "Velmora dentata Pardoe, 1843"
  tab.drag(css("h2 i", text: "Quillaria"), "Sayle 8")
  expect genus_titles(tab) == ["Velmora"] and species_titles(tab).size == 6
}

test "a finger drags a sheet after resting on it" {
  tab = open_blank_tab()
  tab.add_touch_screen()
  tab.resize(390, 800)
  tab.visit("/")
  tab.finger_down("Okoro 402", 30, 30)
  wait(1s)
  tab.finger_move("Okoro 310", 30, 30)
  tab.finger_up()
  expect name_over(tab, "Okoro 402") == "Velmora aurea Ashby, 1798"
}

test "holding a sheet by the edge scrolls to species that were out of sight" {
  tab = open_tab("/")
  tab.resize(1280, 600)
  hold(tab, "Okoro 402", "Okoro 310")
  box = tab.bounding_box(css(".outline"))
  tab.point_at(css(".outline"), 300, box.height - 8)
  wait(2s)
  expect tab.bounding_box("Merrow 90").y < box.height
  tab.point_at("Merrow 90", 30, 30)
  tab.pointer_up()
  expect name_over(tab, "Okoro 402") == "Velmora montana Merrow, 1871"
}

test "a species that's undone while it's in hand is dropped harmlessly" {
  tab = wide_tab()
  tab.drag("Ito 88", css(".genus:last-child .vacancy"))
  tab.point_at(css(".is-nameless .title"), 20, 8)
  tab.pointer_down()
  tab.point_at("Sayle 8", 30, 30)
  tab.press("ctrl+z")
  tab.pointer_up()
  expect name_over(tab, "Ito 88") == "Quillaria rosea Dray, 1836"
  expect tab.count(css(".forecast")) == 0 and not tab.is_disabled("Redo")
}
