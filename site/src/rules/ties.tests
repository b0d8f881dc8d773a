import ./example { lanternworts }
import ./helpers { citation, named, sheet_id, species_of }
import ./naming_proofs { a_choice_settles_its_tie, reopening_asks_again }

test "three choices that go round in a circle ask afresh, and any of the names can be chosen" {
  var it = lanternworts()
  it.add_name(citation("Velmora verna", "1843-05"), sheet_id(it, "Okoro 96"))
  it.add_name(citation("Velmora tarda", "1843-05-31"), sheet_id(it, "Okoro 96"))
  tied = ["serrata", "verna", "tarda"].map(epithet => named(it, "Velmora {epithet}"))
  for at, name in tied { it.choose(name.id, [name.id, tied[(at + 1) % 3].id]) }

  group = species_of(it, "Okoro 96")
  expect naming.outcome(it, group) == :tied(tied)
  expect a_choice_settles_its_tie(it, group, tied[each(0..3)])
  expect reopening_asks_again(it, group, tied[0], tied[1])
}

test "a new answer replaces just the earlier choices that it contradicts" {
  var it = lanternworts()
  it.add_name(citation("Velmora verna", "1843-03"), sheet_id(it, "Okoro 96"))
  it.add_name(citation("Velmora tarda", "1843-05"), sheet_id(it, "Okoro 96"))
  (serrata, verna) = (named(it, "Velmora serrata"), named(it, "Velmora verna"))
  (tarda, elsewhere) = (named(it, "Velmora tarda"), named(it, "Velmora dentata"))
  for (chosen, over) in [(serrata, verna), (tarda, serrata), (elsewhere, serrata)] {
    it.choose(chosen.id, [over.id])
  }

  (chosen, over_tarda) = each((serrata, true), (verna, false))
  answer(it, species_of(it, "Okoro 96"), chosen).record_in(edit it)
  expect priority.was_chosen(serrata, tarda, it.choices) == over_tarda
  expect priority.was_chosen(tarda, serrata, it.choices) == not over_tarda
  expect priority.was_chosen(elsewhere, serrata, it.choices)
}
