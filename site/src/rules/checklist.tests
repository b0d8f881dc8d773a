import ./example { lanternworts }
import ./helpers { citation, joined, lumped, moved, sheet_id, species_of, split }

fn printed(it: Revision) -> Text { lines(it).map(line => line.text()).join("\n") }

expect printed(Revision()) == ""

test "the checklist has new pairings and unnamed groups in their places, and unplaced names last" {
  var it = joined(lanternworts(), "Fenn 1", "Dray 3")
  it = split(it, ["Ito 145", "Ito 152"])
  it = lumped(it, "Lund 204", "Pardoe 51")
  it = moved(it, :whole(species_of(it, "Merrow 90")), :new_genus)
  expect printed(it) == """
    Quillaria Dray, 1836
      = Brumella Sayle, 1902 [published later]
      Quillaria cordata (Fenn) comb. nov.
        = Velmora cordata Fenn, 1811 [gives the epithet]
        = Quillaria rosea Dray, 1836 [published later]
        = Velmora rosea (Dray) Merrow, 1865 [published later]
      Quillaria elegans Varga, 1889 (protected)
        = Quillaria obscura Pardoe, 1851 [yields to a protected name]
      Quillaria montana Dray, 1840
        = Brumella nivalis Sayle, 1902 [published later]
    Velmora Ashby, 1798
      Velmora aurea Ashby, 1798
        = Velmora flavida Merrow, 1862 [published later]
      Undecided species (Lund 204)
      Unnamed species (Ito 145)
    Unnamed genus (Merrow 90)
      Unnamed species (Merrow 90)
    ? Velmora dentata Pardoe, 1843 [waiting for you to settle a tie]
    ? Velmora montana Merrow, 1871 [its genus has no name]
    ? Velmora serrata Lund, 1843 [waiting for you to settle a tie]
    """
  expect totals(lines(it)) == Totals { accepted: 5, synonyms: 7, unplaced: 3 }
}

test "synonyms of one year go by their months and days" {
  var it = lanternworts()
  for (genus, date) in [("Arda", "1950-10"), ("Bela", "1950-02-11"), ("Cora", "1950-02-03")] {
    it.add_name(citation(genus, date), sheet_id(it, "Ito 88"))
  }

  expect lines(it)[..5].filter_map(line => line.entered()?.spelling.text())
    == ["Quillaria", "Brumella", "Cora", "Bela", "Arda"]
}
