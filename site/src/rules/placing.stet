// Where an import's new sheets go. Their `species` cells only group them, and name nothing.
import ./moves { Move, Target }
import ./names { Spelling }
import ./naming
import ./revision { Revision }
import ./specimens { Group, Sheet, SpecimenId }
import ./taxa

pub data Arrival { sheet: Sheet, species: Spelling? }

// Adds the sheets, and judges each one's species against the revision as it was before any came.
pub fn with_arrivals(before: Revision, arrivals: [Arrival]) -> Revision {
  require every arrival in arrivals { arrival.sheet.is_labeled() }

  // Just these sheets are added. Nothing that was there is touched, and no name is entered.
  claim if succeeds { has_only_added(before, result, arrivals) }

  var after = copy before
  ids = after.add_specimens(arrivals.map(it => it.sheet))
  if ids.is_empty() { return after }
  bearers = bearers_in(before)
  var new_genera = Map<Text, Target>()
  for species, batch in batches(arrivals, ids) {
    target =
      known_target(before, bearers, species) else new_genera.get(species.genus) else :new_genus
    after.apply(Move { load: :sheets(batch), target })
    if target == :new_genus and after.specimen(batch[0])?.place is some(place) {
      new_genera[species.genus] = :into(:genus(place.genus))
    }
  }

  after
}

pub spec fn has_only_added(before: Revision, after: Revision, arrivals: [Arrival]) -> Bool {
  after.names == before.names
    and after.choices == before.choices
    and after.specimens.size == before.specimens.size + arrivals.size
    and (every at, was in before.specimens { after.specimens[at] == was })
    and every at, arrival in arrivals {
      after.specimens[before.specimens.size + at].sheet == arrival.sheet
    }
}

// The sheets that have each genus and epithet. Those with anything else stay unsorted.
fn batches(arrivals: [Arrival], ids: [SpecimenId]) -> Map<Spelling, List<SpecimenId>> {
  claim every _, batch in result {
    every id in batch { ids.has(id) }
  }

  var found = Map<Spelling, List<SpecimenId>>()
  for at, arrival in arrivals {
    if arrival.species is some(species) and species.epithet is not none {
      found.get_or_insert(species, []).push(ids[at])
    }
  }

  found
}

// The species that bears each new pairing.
fn bearers_in(revision: Revision) -> Map<Spelling, Group> {
  found = taxa.species(revision).filter_map(it => (try it.new_pairing()?.spelling, it.group))
  Map.of(found, pair => pair)
}

// Sheets that are sent to a genus make a new species there. None means that they need a new genus.
fn known_target(revision: Revision, bearers: Map<Spelling, Group>, species: Spelling) -> Target? {
  if revision.spelled(species) is some(name) {
    return :into(naming.home(revision, name) else return :unsorted)
  }

  if bearers.get(species) is some(group) { return :into(group) }
  :into(try naming.home(revision, try revision.spelled(Spelling { genus: species.genus })))
}
