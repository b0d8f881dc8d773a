import json

test "any sheet that the form accepts can be saved, read back and made a type" (typed: Sheet) {
  sheet = tidied(typed) catch _ {
    expect unicode.trim(typed.label) == ""
    return
  }

  var revision = Revision()
  id = revision.add_specimen(sheet)
  expect json.try_decode<Revision>(json.encode(revision)) == revision
  expect NameDraft { type_label: sheet.label }.type_in(revision) == id
}

expect tidied(Sheet { label: "\u{a0}Ito 1\t" }).label == "Ito 1"
