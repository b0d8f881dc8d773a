import ./example { lanternworts }
import ./helpers {
  citation, genus_of, joined, lumped, marked, moved, named, sheet_id, species_of, split,
  transferred,
}

fn describe(result: Outcome) -> Text {
  match result {
    :named(accepted) => "{accepted.spelling.text()} {accepted.credit()}"
    :needs_genus(winner) => "no genus for {winner.spelling.text()}"
    :tied(rivals) => rivals.map(name => name.spelling.text()).join(" or ")
    :contested(_, rival) => "contested by {rival.spelling.text()}"
    :none_eligible => "none eligible"
    :no_type => "no type"
  }
}

fn species(it: Revision, label: Str) -> Text { describe(outcome(it, species_of(it, label))) }
fn genus(it: Revision, label: Str) -> Text { describe(outcome(it, genus_of(it, label))) }

test "a name goes with its type, and leaves the other sheets unnamed" {
  it = split(lanternworts(), ["Pardoe 51"])
  expect species(it, "Pardoe 51") == "Velmora dentata Pardoe, 1843"
  expect species(it, "Sayle 8") == "no type"
}

test "a synonym comes back when the older type leaves" {
  expect species(lanternworts(), "Okoro 310") == "Velmora aurea Ashby, 1798"
  expect species(split(lanternworts(), ["Ashby 12"]), "Okoro 310") == "Velmora flavida Merrow, 1862"
}

test "a protected name keeps an older one down only while it's protected" {
  expect species(lanternworts(), "Varga 19") == "Quillaria elegans Varga, 1889"
  it = marked(lanternworts(), "Quillaria elegans", :ordinary)
  expect species(it, "Varga 19") == "Quillaria obscura Pardoe, 1851"
}

test "a rejected name is passed over, even if there's no other" {
  it = marked(marked(lanternworts(), "Velmora aurea", :rejected), "Velmora serrata", :rejected)
  expect species(it, "Ashby 12") == "Velmora flavida Merrow, 1862"
  expect species(it, "Lund 204") == "none eligible"
}

test "an older epithet from another genus makes a new pairing" {
  it = joined(lanternworts(), "Fenn 1", "Dray 3")
  expect species(it, "Dray 3") == "Quillaria cordata (Fenn) comb. nov."
}

test "lumping genera reuses a published pairing, and passes over an epithet that's taken" {
  start = lanternworts()
  it = moved(start, :whole(genus_of(start, "Ashby 12")), :into(genus_of(start, "Dray 3")))
  expect genus(it, "Dray 3") == "Velmora Ashby, 1798"
  expect species(it, "Dray 3") == "Velmora rosea (Dray) Merrow, 1865"
  expect species(it, "Varga 19") == "Velmora elegans (Varga) comb. nov."
  expect species(it, "Dray 27") == "Velmora nivalis (Sayle) comb. nov."
  expect species(it, "Merrow 90") == "Velmora montana Merrow, 1871"
}

test "a rejected pairing doesn't come back as a new one" {
  it = transferred(marked(lanternworts(), "Velmora rosea", :rejected), "Dray 3", "Ashby 12")
  expect species(it, "Dray 3") == "none eligible"
}

test "a genus that loses its type is unnamed, and its species wait for it" {
  it = transferred(transferred(lanternworts(), "Dray 3", "Ashby 12"), "Sayle 130", "Ashby 12")
  expect genus(it, "Varga 19") == "no type"
  expect species(it, "Varga 19") == "no genus for Quillaria elegans"
}

test "a new pairing credits the first author of a published one" {
  var it = marked(lanternworts(), "Velmora rosea", :protected)
  it.add_name(citation("Orsina", "1760"), sheet_id(it, "Dray 3"))
  expect species(it, "Dray 3") == "Orsina rosea (Dray) comb. nov."
}

test "a choice settles a tie, and still holds when the two names meet again" {
  var it = lumped(lanternworts(), "Lund 204", "Pardoe 51")
  expect species(it, "Lund 204") == "Velmora serrata or Velmora dentata"
  tied = [named(it, "Velmora serrata").id, named(it, "Velmora dentata").id]
  it.choose(tied[1], tied)
  expect species(it, "Lund 204") == "Velmora dentata Pardoe, 1843"
  it = split(it, ["Lund 204"])
  expect species(it, "Lund 204") == "Velmora serrata Lund, 1843"
  expect species(joined(it, "Pardoe 51", "Lund 204"), "Lund 204") == "Velmora dentata Pardoe, 1843"
}

test "two species that would get the same new pairing both wait, until it's entered for one" {
  var it = split(lanternworts(), ["Ito 145"])
  it.add_name(citation("Brumella elegans", "1950"), sheet_id(it, "Ito 145"))
  expect species(it, "Ito 145") == "Velmora elegans (Ashby) comb. nov."
  it = transferred(it, "Varga 19", "Ashby 12")
  expect species(it, "Ito 145") == "contested by Quillaria elegans"
  expect species(it, "Varga 19") == "contested by Brumella elegans"
  it.add_name(citation("Velmora elegans", "2027"), sheet_id(it, "Ito 145"))
  expect species(it, "Ito 145") == "Velmora elegans Ashby, 2027"
  expect species(it, "Varga 19") == "Velmora obscura (Pardoe) comb. nov."
}
