import ./helpers { genus_of, moved, sheets, species_of, with_sheets }
import ./revision { Revision }

// Each genus is in square brackets, with a bar between its species.
fn outline(revision: Revision) -> Text {
  genera = revision.genera().map(genus => {
    species = revision.species_in(genus).map(place => revision.members(:species(place.species)))
    species.map(members => members.map(it => it.sheet.label).join("")).join("|")
  })

  genera.map(genus => "[{genus}]").join("")
}

fn start() -> Revision {
  var it = with_sheets(["a", "b", "c", "d", "e"])
  it = moved(it, sheets(it, ["a", "b"]), :new_genus)
  it = moved(it, sheets(it, ["c"]), :into(genus_of(it, "a")))
  moved(it, sheets(it, ["d"]), :new_genus)
}

expect outline(start()) == "[ab|c][d]"

test "sheets join a species, found one, or go back to the unsorted pile" {
  it = start()
  expect outline(moved(it, sheets(it, ["b", "e"]), :into(species_of(it, "d")))) == "[a|c][bde]"
  expect outline(moved(it, sheets(it, ["b", "c"]), :into(genus_of(it, "d")))) == "[a][d|bc]"
  expect outline(moved(it, sheets(it, ["b", "d"]), :new_genus)) == "[a|c][bd]"
  expect outline(moved(it, sheets(it, ["d"]), :unsorted)) == "[ab|c]"
}

test "a species is lumped, transferred, or raised to a genus" {
  it = start()
  load = Load.whole(species_of(it, "a"))
  expect outline(moved(it, load, :into(species_of(it, "d")))) == "[c][abd]"
  expect outline(moved(it, load, :into(genus_of(it, "d")))) == "[c][ab|d]"
  expect outline(moved(it, load, :new_genus)) == "[c][d][ab]"
}

test "lumping two genera keeps their species apart" {
  it = start()
  expect outline(moved(it, :whole(genus_of(it, "a")), :into(genus_of(it, "d")))) == "[ab|c|d]"
}

test "a move that leaves the same sheets together is no move" {
  it = start()
  move = each(
    Move { load: sheets(it, ["a"]), target: :into(species_of(it, "b")) },
    Move { load: sheets(it, ["a", "b"]), target: :into(genus_of(it, "a")) },
    Move { load: sheets(it, ["e"]), target: :unsorted },
    Move { load: sheets(it, []), target: :new_genus },
    Move { load: :whole(species_of(it, "d")), target: :new_genus },
    Move { load: sheets(it, ["a"]), target: :into(:species(SpeciesId(99))) },
  )
  expect it.after(move) is none
}
