// Everything that the botanist has entered and decided. Which name a group bears is never stored:
// naming.stet works it out from where the type specimens are.
import json { Json }
import ./names { Citation, Name, NameId }
import ./priority { Ruling }
import ./specimens { Sheet, Specimen, SpecimenId }

pub type Refusal = label_taken | name_taken | is_a_type | missing

pub type Revision {
  pub readonly specimens: List<Specimen>,
  pub readonly names: List<Name>,
  pub readonly rulings: List<Ruling>,
  next_id: Int,
}
  // Every name's type is here.
  // allow(slow-guard): A revision has some hundreds of names and specimens.
  claim every name in @names {
    any specimen in @specimens { specimen.id == name.type_specimen }
  }
  // No name is entered twice, and no id is used twice.
  // allow(slow-guard): A revision has some hundreds of names.
  claim every i, a in @names {
    every j, b in @names { i == j or (a.id != b.id and a.spelling != b.spelling) }
  }
  // allow(slow-guard): A revision has some hundreds of specimens.
  claim every i, a in @specimens {
    every j, b in @specimens { i == j or a.id != b.id }
  }
  claim every name in @names { Int(name.id) < @next_id }
  claim every specimen in @specimens { Int(specimen.id) < @next_id }

pub Revision is Json

pub fn Revision.new() -> Revision {
  Revision { specimens: [], names: [], rulings: [], next_id: 1 }
}

pub fn Revision.specimen(self, id: SpecimenId) -> read Specimen? {
  @specimens.first_where(specimen => specimen.id == id)
}

pub fn Revision.name(self, id: NameId) -> read Name? { @names.first_where(name => name.id == id) }

pub fn Revision.labeled(self, label: Str) -> read Specimen? {
  @specimens.first_where(specimen => specimen.sheet.label.equals_no_case_ascii(label))
}

pub fn Revision.type_of(self, name: Name) -> read Specimen {
  @specimen(name.type_specimen) else panic("a revision has the type of each of its names")
}

pub fn Revision.names_typified_by(self, id: SpecimenId) -> List<Name> {
  @names.filter(name => name.type_specimen == id)
}

// A new specimen starts out unsorted.
pub fn Revision.add_specimen(edit self, sheet: Sheet) -> SpecimenId {
  if @labeled(sheet.label) is not none { fail Refusal.label_taken }
  id = SpecimenId(@next_id)
  @next_id += 1
  @specimens.push(Specimen { id, sheet })
  id
}

pub fn Revision.correct_specimen(edit self, id: SpecimenId, sheet: Sheet) {
  if @labeled(sheet.label) is some(other) and other.id != id { fail Refusal.label_taken }
  at = @specimens.find_where(specimen => specimen.id == id) else fail Refusal.missing
  @specimens[at].sheet = sheet
}

pub fn Revision.remove_specimen(edit self, id: SpecimenId) {
  claim fails == any name in @names { name.type_specimen == id }
  claim @names == old @names

  if @names.any(name => name.type_specimen == id) { fail Refusal.is_a_type }
  @specimens.retain(specimen => specimen.id != id)
}

pub fn Revision.add_name(edit self, citation: Citation, type_specimen: SpecimenId) {
  if @names.any(name => name.spelling == citation.spelling) { fail Refusal.name_taken }
  if @specimen(type_specimen) is none { fail Refusal.missing }
  @names.push(Name(NameId(@next_id), type_specimen, citation))
  @next_id += 1
}

pub fn Revision.correct_name(edit self, id: NameId, citation: Citation) {
  // No correction ties a name to another specimen.
  claim @names.size == old @names.size
  claim every at, before in old @names {
    @names[at].id == before.id and @names[at].type_specimen == before.type_specimen
  }

  if @names.any(name => name.id != id and name.spelling == citation.spelling) {
    fail Refusal.name_taken
  }

  at = @names.find_where(name => name.id == id) else fail Refusal.missing
  @names[at] = Name(id, @names[at].type_specimen, citation)
}

pub fn Revision.remove_name(edit self, id: NameId) {
  @names.retain(name => name.id != id)
  @rulings.retain(ruling => ruling.chosen != id and ruling.over != id)
}

// Records that the botanist prefers `chosen` to each of the other names in a tie.
pub fn Revision.settle_tie(edit self, chosen: NameId, tied: [NameId]) {
  @reopen_tie(tied)
  @rulings.extend(tied.filter(rival => rival != chosen).map(over => Ruling { chosen, over }))
}

pub fn Revision.reopen_tie(edit self, tied: [NameId]) {
  @rulings.retain(ruling => not (tied.has(ruling.chosen) and tied.has(ruling.over)))
}
