import ./example { lanternworts }
import ./helpers {
  citation, genus_of, joined, lumped, marked, named, respelled, sheet_id, sheets, species_of, split,
  transferred,
}
import ./moves { Target }
import ./specimens { Sheet }

fn told(after: Revision, before: Revision = lanternworts()) -> List<Text> {
  between(before, after).map(it => {
    "{it.subject?.text() else ""} {it.words} {it.object?.text() else ""}{it.ending}".trim()
  })
}

expect told(joined(lanternworts(), "Ito 145", "Dray 3")) == []

test "a split tells of the name that comes back, or of the species that's left with none" {
  expect told(split(lanternworts(), ["Ashby 12"])) == ["Velmora flavida is accepted"]
  expect told(split(lanternworts(), ["Pardoe 51"]))
    == ["A species of 2 sheets has no type, so it's unnamed"]
}

// The example, with a sheet more for each target.
fn with_new_groups(targets: [Target]) -> Revision {
  var it = lanternworts()
  for at, target in targets {
    id = it.add_specimen(Sheet { label: "Roe {at}" })
    it.apply(Move { load: :sheets([id]), target })
  }

  it
}

test "more than three groups of a rank that have no type are counted, and not listed" {
  in_velmora = Target.into(genus_of(lanternworts(), "Ashby 12"))
  a_genus: Text = "A genus of 1 sheet has no type, so it's unnamed"
  a_species: Text = "A species of 1 sheet has no type, so it's unnamed"
  three = List.filled(3, Target.new_genus)
  expect told(with_new_groups(three)) == List.filled(3, a_genus) + List.filled(3, a_species)
  expect told(with_new_groups(three + [in_velmora]))
    == List.filled(3, a_genus) + ["4 species have no type, so they're unnamed"]
  expect told(with_new_groups(three + [:new_genus, in_velmora]))
    == ["4 genera have no type, so they're unnamed", "5 species have no type, so they're unnamed"]
}

test "groups that had no type already aren't counted again" {
  in_velmora = Target.into(genus_of(lanternworts(), "Ashby 12"))
  (four, five) = (List.filled(4, in_velmora), List.filled(5, in_velmora))
  expect between(with_new_groups(four), with_new_groups(five))
    == [Effect { words: "A species of 1 sheet has no type, so it's unnamed" }]
}

test "a type that joins an unnamed species is said to name it" {
  before = split(lanternworts(), ["Ito 145"])
  expect between(before, joined(before, "Merrow 90", "Ito 145")) == [
    Effect {
      words: "Unnamed species (Ito 145) takes the name",
      object: Spelling.parse("Velmora montana"),
    },
  ]
}

test "a lump tells first of the accepted name that sinks" {
  expect told(lumped(lanternworts(), "Ashby 12", "Varga 19"))[..2] == [
    "Quillaria becomes a synonym of Velmora",
    "Velmora aurea becomes a synonym of Velmora elegans",
  ]
}

test "a transfer tells a new pairing from a published one" {
  expect told(transferred(lanternworts(), "Varga 19", "Ashby 12")) == [
    "Quillaria elegans gives the new pairing Velmora elegans",
    "Quillaria obscura becomes a synonym of Velmora elegans",
  ]
  told_of_rosea = told(transferred(lanternworts(), "Dray 3", "Ashby 12"))
  expect told_of_rosea.has("Quillaria rosea becomes a synonym of Velmora rosea")
}

test "a pairing that's deleted while it's still needed is said to be new" {
  before = transferred(lanternworts(), "Dray 3", "Ashby 12")
  var after = copy before
  after.remove_name(named(before, "Velmora rosea").id)
  expect between(before, after)
    == [Effect { subject: Spelling.parse("Velmora rosea"), words: "is now a new pairing" }]
}

test "a respelled genus gets one sentence, and so does its Undo" {
  (was, now, ending) = each(
    ("Quillaria", "Quilaria", ", along with 4 species names"),
    ("Brumella", "Bromella", ", along with 1 species name"),
    ("Orsina", "Orsinia", ", but no species name is"),
  )
  var before = lanternworts()
  before.add_name(citation("Orsina", "1950"), sheet_id(before, "Ito 88"))

  // This had the new word all along, so it's counted neither way.
  before.add_name(citation("{now} vaga", "1950"), sheet_id(before, "Ito 88"))
  after = respelled(before, was, now)
  expect told(after, before: before) == ["{was} is respelled {now}{ending}"]
  expect told(before, before: after) == ["{now} is respelled {was}{ending}"]
}

test "what else comes of correcting a genus is still told" {
  respelling: Text = "Brumella is respelled Bromella, along with 1 species name"
  protected = marked(respelled(lanternworts(), "Brumella", "Bromella"), "Bromella", :protected)
  expect told(protected)[..3]
    == [respelling, "Quillaria becomes a synonym of Bromella", "Bromella is accepted"]

  before = transferred(lanternworts(), "Pardoe 51", "Dray 3")
  expect told(respelled(before, "Quillaria", "Quilaria"), before: before) == [
    "Quillaria is respelled Quilaria, along with 4 species names",
    "Velmora dentata gives the new pairing Quilaria dentata",
  ]
}

test "a species that was corrected ahead of its genus is accepted once the genus catches up" {
  before = respelled(lanternworts(), "Quillaria elegans", "Quilaria elegans")
  expect told(respelled(before, "Quillaria", "Quilaria"), before: before) == [
    "Quillaria is respelled Quilaria, along with 3 species names",
    "Quilaria elegans is accepted",
  ]
}

test "a corrected species is told of as one name that goes and another that comes" {
  expect told(respelled(lanternworts(), "Velmora aurea", "Welmora aurea"))
    == ["Velmora aurea is now a new pairing", "Welmora aurea gives the new pairing Velmora aurea"]
}

test "another revision whose names have the same ids isn't taken for a respelling" {
  other = respelled(lanternworts(), "Brumella", "Orsina")
  unlike = each(
    joined(other, "Ito 145", "Dray 3"),
    respelled(other, "Orsina nivalis", "Orsina alba"),
    respelled(other, "Quillaria", "Arda"),
  )
  expect told(unlike).has("Brumella is no longer listed")
}

test "a move is described by what it carries and where it goes" {
  it = lanternworts()
  (serrata, quillaria) = (species_of(it, "Lund 204"), genus_of(it, "Dray 3"))
  expect describe(it, Move { load: sheets(it, ["Ito 88"]), target: :into(serrata) })
    == "Move Ito 88 to Velmora serrata"
  expect describe(it, Move { load: sheets(it, ["Ito 88", "Ito 145"]), target: :into(quillaria) })
    == "Make a new species of 2 sheets in Quillaria"
  expect describe(it, Move { load: :whole(serrata), target: :into(quillaria) })
    == "Transfer Velmora serrata to Quillaria"
}
