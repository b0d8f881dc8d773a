// Every lump, split and transfer is one kind of move: some specimens get a new place.
import ./specimens { GenusId, Group, Place, SpeciesId, Specimen, SpecimenId }

// Loose sheets end up together in one species. A group keeps its species apart, unless it's put
// into a species.
pub type Load = sheets(List<SpecimenId>) | whole(Group)
pub type Target = into(Group) | new_genus | unsorted
pub data Move { load: Load, target: Target }

// A target, once its ids have been looked up or made.
pub type Landing = at(Place) | in_genus(GenusId) | nowhere

pub fn Load.carries(self, specimen: Specimen) -> Bool {
  match self {
    :sheets(ids) => ids.has(specimen.id)
    :whole(group) => specimen.is_in(group)
  }
}

// Returns none if the target is a group that has gone.
pub fn Target.landing(self, all: [Specimen], unused_id: Int) -> Landing? {
  match self {
    :into(group) => {
      member = try all.first_where(specimen => specimen.is_in(group))
      place = try member.place
      if group is :species(_) { :at(place) } else { :in_genus(place.genus) }
    }
    :new_genus => :in_genus(GenusId(unused_id))
    :unsorted => :nowhere
  }
}

pub fn Load.place_after(self, specimen: Specimen, landing: Landing, unused_id: Int) -> Place? {
  if not @carries(specimen) { return specimen.place }
  match landing {
    :at(place) => place
    :in_genus(genus) if self is :whole(_) and specimen.place is some(from) => Place {
      ..from,
      genus,
    }
    :in_genus(genus) => Place { genus, species: SpeciesId(unused_id) }
    :nowhere => none
  }
}
