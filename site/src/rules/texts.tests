import ./names { Spelling }

test "what counts as no text" {
  (text, blank, missing, label): (Text, Bool, Bool, Bool) = each(
    ("", true, true, false),
    (" \t\u{a0}\u{feff}", true, true, false),
    ("\u{200b}", false, true, true),
    ("\u{ad}\u{2800}\u{1}", false, true, true),
    (" 7", false, false, false),
    ("\u{200b}7", false, false, true),
  )
  expect (is_blank(text), is_missing(text), is_label(text)) == (blank, missing, label)
}

test "what counts as the same label, the same folder and the same name" {
  (typed, label, folder, name): (Text, Bool, Bool, Bool) = each(
    ("VELMORA Aurea", true, true, true),
    (" Velmora \u{a0}aurea\u{feff}", true, true, true),
    ("Velmora aurea\u{200b}", true, false, true),
    ("Velmora\u{200b}aurea", false, false, true),
    ("Vel\u{ad}mora aurea", true, false, false),
    ("Velmora áurea", false, false, false),
  )
  plain = "Velmora aurea"
  expect read_alike(typed, plain) == label
  expect (folder_key(typed) == folder_key(plain)) == folder
  expect (Spelling.parse(typed) == Spelling.parse(plain)) == name
}

test "an accent is the same in a label or a folder, however it was typed" {
  (whole, combined) = ("Li\u{e8}ge", "LIE\u{300}GE")
  expect read_alike(whole, combined) and folder_key(whole) == folder_key(combined)
}
