// A specimen is one pressed plant on one sheet. A species or a genus is nothing more than the
// specimens that are placed in it, so it has no name of its own to keep or to lend.
import json { Json }
import unicode

pub type SpecimenId = distinct Int
pub type SpeciesId = distinct Int
pub type GenusId = distinct Int

pub data Place { genus: GenusId, species: SpeciesId }
pub type Group = genus(GenusId) | species(SpeciesId)

pub type Leaf = narrow | oval | round | heart | toothed | lobed
pub type Flower = yellow | white | pink | violet | blue

// What's written on a sheet, and what its plant looks like. `folder` is the label of the folder
// that it lies in today, and is empty if it has never been filed.
pub data Sheet {
  label: Text,
  locality: Text = "",
  folder: Text = "",
  leaf: Leaf = :oval,
  flower: Flower = :yellow,
}

// A specimen with no place is unsorted.
pub data Specimen { key id: SpecimenId, sheet: Sheet, place: Place? = none }
pub Specimen is Json

pub fn Specimen.is_in(self, group: Group) -> Bool {
  place = @place else return false
  match group {
    :genus(id) => place.genus == id
    :species(id) => place.species == id
  }
}

// An unsorted specimen shares no group, even with itself.
pub spec fn Specimen.shares_species(self, other: Specimen) -> Bool {
  @place is some(here) and other.place is some(there) and here.species == there.species
}

pub spec fn Specimen.shares_genus(self, other: Specimen) -> Bool {
  @place is some(here) and other.place is some(there) and here.genus == there.genus
}

pub fn Specimen.has_ids_below(self, limit: Int) -> Bool {
  if Int(@id) >= limit { return false }
  place = @place else return true
  Int(place.genus) < limit and Int(place.species) < limit
}

pub fn Group.rank(self) -> Str {
  if self is :genus(_) { "genus" } else { "species" }
}

// A label with a space at one end would look like another, and the forms could never find it.
pub fn Sheet.is_labeled(self) -> Bool { @label != "" and unicode.trim(@label) == @label }

// Whether a reader would take them for one label, as they would "Émile  1" and "émile 1".
pub fn read_alike(one: Str, other: Str) -> Bool {
  claim result == (label_key(one) == label_key(other))

  one.equals_no_case_ascii(other) or label_key(one) == label_key(other)
}

// What labels that read alike have in common. It's slow, so to compare many labels, keep their
// keys.
pub fn label_key(label: Str) -> Text { key_of_lower(label.lower_ascii()) }

fn key_of_lower(label: Str) -> Text {
  var visible = ""
  for letter in label.chars {
    if not unicode.is_default_ignorable(letter) { visible.push_char(letter) }
  }

  unicode.name_key(unicode.words(visible).join(" "))
}

pub fn Sheet.cited(self) -> Text {
  if @locality == "" { @label } else { "{@label}, {@locality}" }
}
