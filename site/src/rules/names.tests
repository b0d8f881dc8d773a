expect Spelling.parse("velmora") == Spelling { genus: "Velmora" }
expect Spelling.parse("  VELMORA   Aurea ") == Spelling { genus: "Velmora", epithet: "aurea" }
expect Spelling.parse("Velmora uva-ursi")?.text() == "Velmora uva-ursi"

expect Spelling.parse(each("", " ", "V. aurea", "Velmora aurea minor", "Élora", "Velmora -"))
  is none

test "a spelling reads back as it's shown" (text: Text) {
  spelling = Spelling.parse(text) else return
  expect Spelling.parse(spelling.text()) == spelling
}
