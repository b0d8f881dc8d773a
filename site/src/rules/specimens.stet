// A specimen is one pressed plant on one sheet. A species or a genus is nothing more than the
// specimens that are placed in it, so it has no name of its own to keep or to lend.
import json { Json }
import ./texts

pub type SpecimenId = distinct Int
pub type SpeciesId = distinct Int
pub type GenusId = distinct Int

pub data Place { genus: GenusId, species: SpeciesId }
pub type Group = genus(GenusId) | species(SpeciesId)

pub type Leaf = narrow | oval | round | heart | toothed | lobed
pub type Flower = yellow | white | pink | violet | blue

// What's written on a sheet, and what its plant looks like. `folder` is the label of the folder
// that it lies in today, and is empty if it has never been filed.
pub data Sheet {
  label: Text,
  locality: Text = "",
  folder: Text = "",
  leaf: Leaf = :oval,
  flower: Flower = :yellow,
}

// A specimen with no place is unsorted.
pub data Specimen { key id: SpecimenId, sheet: Sheet, place: Place? = none }
pub Specimen is Json

pub fn Specimen.is_in(self, group: Group) -> Bool {
  place = @place else return false
  match group {
    :genus(id) => place.genus == id
    :species(id) => place.species == id
  }
}

// An unsorted specimen shares no group, even with itself.
pub spec fn Specimen.shares_species(self, other: Specimen) -> Bool {
  @place is some(here) and other.place is some(there) and here.species == there.species
}

pub spec fn Specimen.shares_genus(self, other: Specimen) -> Bool {
  @place is some(here) and other.place is some(there) and here.genus == there.genus
}

pub fn Specimen.has_ids_below(self, limit: Int) -> Bool {
  if Int(@id) >= limit { return false }
  place = @place else return true
  Int(place.genus) < limit and Int(place.species) < limit
}

pub fn Group.rank(self) -> Str {
  if self is :genus(_) { "genus" } else { "species" }
}

pub fn Sheet.is_labeled(self) -> Bool { texts.is_label(@label) }

pub fn Sheet.cited(self) -> Text {
  if @locality == "" { @label } else { "{@label}, {@locality}" }
}
