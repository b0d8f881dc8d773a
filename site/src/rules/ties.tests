import ./example { lanternworts }
import ./helpers { citation, named, sheet_id, species_of }

test "three rulings that go round in a circle ask afresh, and any of the names can be chosen" {
  var it = lanternworts()
  it.add_name(citation("Velmora verna", "1843-05"), sheet_id(it, "Okoro 96"))
  it.add_name(citation("Velmora tarda", "1843-05-31"), sheet_id(it, "Okoro 96"))
  tied = ["serrata", "verna", "tarda"].map(epithet => named(it, "Velmora {epithet}"))
  for at, name in tied { it.settle_tie(name.id, [name.id, tied[(at + 1) % 3].id]) }

  group = species_of(it, "Okoro 96")
  expect outcome(it, group) == :tied(tied)
  expect a_choice_settles_its_tie(it, group, tied[each(0..3)])
  expect reopening_asks_again(it, group, tied[0], tied[1])
}
