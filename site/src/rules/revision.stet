// Everything that the botanist has entered and decided. Which name a group bears is never stored:
// naming.stet works it out from where the type specimens are.
import json { Json }
import ./moves { Move }
import ./names { Citation, Name, NameId, Respelling, Spelling }
import ./priority { Choice }
import ./specimens { GenusId, Group, Place, Sheet, Specimen, SpecimenId }
import ./texts { label_key, read_alike }

pub type Refusal =
  | label_taken
  | name_taken
  | respelling_taken(was: Spelling, now: Spelling)
  | is_a_type
  | missing
  | changed

pub fn Refusal.message(self) -> Text {
  match self {
    :label_taken => "Another specimen has that collector and number."
    :name_taken => "That name has already been entered."
    :respelling_taken(was, now) => "{was.text()} would become {now.text()}, which has already been entered. Correct or delete one of the two first."
    :is_a_type => "This specimen is a type, so it has to stay for as long as its names do."
    :missing => "That has been deleted, perhaps in another tab."
    :changed => "Another tab has changed that since you saw it. Look at it again first."
  }
}

pub type Revision {
  pub readonly specimens: List<Specimen>,
  pub readonly names: List<Name>,
  pub readonly choices: List<Choice>,
  next_id: Int,
}
  // Every name's type is here.
  // allow(slow-guard): A revision has some hundreds of names and specimens.
  claim every name in @names {
    any specimen in @specimens { specimen.id == name.type_specimen }
  }
  // No name is entered twice, and no id is used twice.
  // allow(slow-guard): A revision has some hundreds of names.
  claim every i, a in @names {
    every j, b in @names { i == j or (a.id != b.id and a.spelling != b.spelling) }
  }
  // allow(slow-guard): A revision has some hundreds of specimens.
  claim every i, a in @specimens {
    every j, b in @specimens { i == j or a.id != b.id }
  }
  claim every name in @names { name.spelling.is_well_formed() }
  // Each specimen has a label of its own.
  claim every specimen in @specimens { specimen.sheet.is_labeled() }
  // allow(slow-guard): A revision has some hundreds of specimens.
  claim every i, a in @specimens {
    every j in 0..i {
      not a.sheet.label.equals_no_case_ascii(@specimens[j].sheet.label)
    }
  }
  claim every name in @names { Int(name.id) < @next_id }
  claim every specimen in @specimens { specimen.has_ids_below(@next_id) }
  // No species is in two genera.
  // allow(slow-guard): A revision has some hundreds of specimens.
  claim every a in @specimens {
    every b in @specimens {
      if a.place is some(here) and b.place is some(there) and here.species == there.species {
        here.genus == there.genus
      }
    }
  }
  // No two choices contradict each other.
  // allow(slow-guard): A revision has few choices.
  claim every a in @choices {
    every b in @choices { a.chosen != b.over or a.over != b.chosen }
  }
  // No sheet is given a label that reads like another's, though an old save may have such a pair.
  claim every method {
    every now in @specimens {
      (any was in old @specimens { was.id == now.id and was.sheet.label == now.sheet.label })
        or every other in @specimens {
          other.id == now.id or not read_alike(other.sheet.label, now.sheet.label)
        }
    }
  }
  // A name is tied to its type for good, by these methods and by any that's added later.
  claim every method {
    every before in old @names {
      every after in @names {
        after.id != before.id or after.type_specimen == before.type_specimen
      }
    }
  }
  // Nor can it be given another by way of a deletion, since no id is ever handed out again.
  claim every method {
    @next_id >= old @next_id and every name in @names {
      Int(name.id) >= old @next_id or any before in old @names { before.id == name.id }
    }
  }

// Saves have always had this key for the choices.
pub Revision is Json { choices as "rulings" }

pub fn Revision.new() -> Revision {
  Revision { specimens: [], names: [], choices: [], next_id: 1 }
}

pub fn Revision.specimen(self, id: SpecimenId) -> read Specimen? {
  @specimens.first_where(specimen => specimen.id == id)
}

pub fn Revision.name(self, id: NameId) -> read Name? { @names.first_where(name => name.id == id) }

pub fn Revision.spelled(self, spelling: Spelling) -> read Name? {
  @names.first_where(name => name.spelling == spelling)
}

pub fn Revision.type_of(self, name: Name) -> read Specimen {
  @specimen(name.type_specimen) else panic("a revision has the type of each of its names")
}

pub fn Revision.names_typified_by(self, id: SpecimenId) -> List<Name> {
  @names.filter(name => name.type_specimen == id)
}

pub fn Revision.members(self, group: Group) -> List<Specimen> {
  @specimens.filter(specimen => specimen.is_in(group))
}

// The genus that a species is in.
pub fn Revision.parent(self, group: Group) -> Group? {
  claim every specimen in @specimens {
    if specimen.place is some(place) and group == :species(place.species) {
      result == :genus(place.genus)
    }
  }

  if group is :genus(_) { return none }
  member = try @specimens.first_where(specimen => specimen.is_in(group))
  :genus((try member.place).genus)
}

pub fn Revision.unsorted(self) -> List<Specimen> {
  @specimens.filter(specimen => specimen.place is none)
}

// Groups are listed in the order that they were made, so that one stays put when its name changes.
pub fn Revision.species(self) -> List<Place> {
  places = Set.of(@specimens.filter_map(specimen => specimen.place))
  places.keys().sorted_by(place => (Int(place.genus), Int(place.species)))
}

pub fn Revision.species_in(self, genus: GenusId) -> List<Place> {
  @species().filter(place => place.genus == genus)
}

pub fn Revision.genera(self) -> List<GenusId> {
  Set.of(@species().map(place => place.genus)).keys()
}

spec fn has_same_species(before: [Specimen], after: [Specimen]) -> Bool {
  before.size == after.size and every i, a in before {
    every j, b in before { a.shares_species(b) == after[i].shares_species(after[j]) }
  }
}

spec fn has_same_genera(before: [Specimen], after: [Specimen]) -> Bool {
  before.size == after.size and every i, a in before {
    every j, b in before { a.shares_genus(b) == after[i].shares_genus(after[j]) }
  }
}

pub fn Revision.apply(edit self, move: Move) {
  // A move touches no name and no choice, loses no specimen, and shifts only what it carries.
  claim @names == old @names and @choices == old @choices
  claim @specimens.size == old @specimens.size
  claim every at, before in old @specimens {
    @specimens[at].id == before.id
      and @specimens[at].sheet == before.sheet
      and (move.load.carries(before) or @specimens[at].place == before.place)
  }

  // All that it carries arrives, if the group that it's sent to is there.
  claim if move.target is :into(group) and any member in old @specimens { member.is_in(group) } {
    every at, before in old @specimens {
      if move.load.carries(before) { @specimens[at].is_in(group) }
    }
  }

  claim if move.target is :unsorted {
    every at, before in old @specimens {
      if move.load.carries(before) { @specimens[at].place is none }
    }
  }

  // A move to a group that has gone does nothing, and a species that takes in sheets stays put.
  spec has_gone = move.target is :into(group) and every it in old @specimens { not it.is_in(group) }
  claim if has_gone { self == old self }
  claim if move.target is :into(group) and group is :species(_) {
    every at, before in old @specimens {
      if before.is_in(group) { @specimens[at].place == before.place }
    }
  }

  // A new genus has just the sheets that were carried.
  claim if move.target is :new_genus {
    every i, a in old @specimens {
      every j, b in old @specimens {
        if move.load.carries(a) {
          @specimens[i].shares_genus(@specimens[j]) == move.load.carries(b)
        }
      }
    }
  }

  // A split makes a species of just those sheets.
  spec is_to_genus = not has_gone and move.target is :new_genus | :into(:genus(_))
  claim if is_to_genus and move.load is :sheets(ids) {
    every a in @specimens {
      every b in @specimens {
        if ids.has(a.id) { a.shares_species(b) == ids.has(b.id) }
      }
    }
  }

  // A transfer, or a lump of genera, keeps every species whole and apart from the others.
  claim if is_to_genus and move.load is :whole(_) { has_same_species(old @specimens, @specimens) }

  unused_id = @next_id
  landing = move.target.landing(@specimens, unused_id) else return
  @next_id += 1
  @specimens = @specimens.map(specimen => {
    Specimen { ..specimen, place: move.load.place_after(specimen, landing, unused_id) }
  })
}

// The revision as this move would leave it, or none if the same specimens would still be together.
pub fn Revision.after(self, move: Move) -> Revision? {
  spec now = @applied(move)
  claim if result is some(moved) { moved == now }
  claim (result is none)
    == (has_same_species(@specimens, now.specimens) and has_same_genera(@specimens, now.specimens))

  moved = @applied(move)
  if moved.grouping() == @grouping() { none } else { moved }
}

fn Revision.applied(self, move: Move) -> Revision {
  var moved = copy self
  moved.apply(move)
  moved
}

// For each placed specimen, the first in its species and the first in its genus. That says which
// are together, whatever ids their groups have.
fn Revision.grouping(self) -> List<(SpecimenId, SpecimenId)?> {
  claim result == @specimens.map(specimen => firsts_with(@specimens, specimen))

  var first_in = Map<Group, SpecimenId>(), found = List<(SpecimenId, SpecimenId)?>()
  for at, specimen in @specimens {
    invariant every group: Group { first_in.get(group) == first_of(@specimens[..at], group) }
    invariant found == @specimens[..at].map(it => firsts_with(@specimens, it))

    if specimen.place is some(place) {
      in_species = copy first_in.get_or_insert(:species(place.species), specimen.id)
      found.push((in_species, first_in.get_or_insert(:genus(place.genus), specimen.id)))
    } else {
      found.push(none)
    }
  }

  found
}

spec fn first_of(all: [Specimen], group: Group) -> SpecimenId? {
  all.first_where(it => it.is_in(group))?.id
}

spec fn firsts_with(all: [Specimen], specimen: Specimen) -> (SpecimenId, SpecimenId)? {
  place = try specimen.place
  (try first_of(all, :species(place.species)), try first_of(all, :genus(place.genus)))
}

// A new specimen starts out unsorted.
pub fn Revision.add_specimen(edit self, sheet: Sheet) -> SpecimenId {
  require sheet.is_labeled()

  claim fails == any other in old @specimens { read_alike(other.sheet.label, sheet.label) }
  claim if fails {
    self == old self
  } else {
    @specimens == old @specimens + [Specimen { id: result, sheet, place: none }]
  }

  claim @names == old @names and @choices == old @choices

  if @specimens.any(other => read_alike(other.sheet.label, sheet.label)) {
    fail Refusal.label_taken
  }

  id = SpecimenId(@next_id)
  @next_id += 1
  @specimens.push(Specimen { id, sheet })
  id
}

// Adds them all or none. It does what `add_specimen` would, without reading every label for each.
pub fn Revision.add_specimens(edit self, sheets: [Sheet]) -> List<SpecimenId> {
  require every sheet in sheets { sheet.is_labeled() }

  claim fails == any at, sheet in sheets {
    (any other in old @specimens { read_alike(other.sheet.label, sheet.label) })
      or any earlier in 0..at { read_alike(sheets[earlier].label, sheet.label) }
  }

  claim if fails {
    self == old self
  } else {
    result.size == sheets.size
      and @specimens.size == old @specimens.size + sheets.size
      and (every at, before in old @specimens {
        @specimens[at] == before and not result.has(before.id)
      })
      and every at, sheet in sheets {
        @specimens[old @specimens.size + at] == Specimen { id: result[at], sheet, place: none }
      }
  }

  claim @names == old @names and @choices == old @choices

  var taken = Set.of(@specimens.map(it => label_key(it.sheet.label)))
  for at, sheet in sheets {
    invariant every key: Text {
      taken.has(key)
        == ((any it in @specimens { label_key(it.sheet.label) == key })
          or any earlier in 0..at { label_key(sheets[earlier].label) == key })
    }

    invariant every done in 0..at {
      (every other in @specimens { not read_alike(other.sheet.label, sheets[done].label) })
        and every earlier in 0..done { not read_alike(sheets[earlier].label, sheets[done].label) }
    }

    if not taken.add(label_key(sheet.label)) { fail Refusal.label_taken }
  }

  first_id = @next_id
  @next_id += sheets.size
  ids = List.filled_by(sheets.size, at => SpecimenId(first_id + at))
  @specimens += List.filled_by(sheets.size, at => Specimen { id: ids[at], sheet: sheets[at] })
  ids
}

pub fn Revision.correct_specimen(edit self, id: SpecimenId, sheet: Sheet) {
  require sheet.is_labeled()

  spec is_here = any specimen in old @specimens { specimen.id == id }
  spec keeps_label = any it in old @specimens { it.id == id and it.sheet.label == sheet.label }
  spec is_taken = not keeps_label and any other in old @specimens {
    other.id != id and read_alike(other.sheet.label, sheet.label)
  }

  // Only what's written on that one sheet changes.
  claim succeeds == (is_here and not is_taken)
  claim if fails {
    self == old self
  } else {
    @specimens
      == (old @specimens).map(it => if it.id == id { Specimen { ..it, sheet } } else { it })
  }

  claim @names == old @names and @choices == old @choices

  at = @specimens.find_where(specimen => specimen.id == id) else fail Refusal.missing
  if @specimens[at].sheet.label != sheet.label
      and @specimens.any(other => other.id != id and read_alike(other.sheet.label, sheet.label)) {
    fail Refusal.label_taken
  }

  @specimens[at].sheet = sheet
}

pub fn Revision.refile(edit self, ids: [SpecimenId], folder: Str) {
  // Only the folders of those sheets change.
  claim @names == old @names and @choices == old @choices
  claim @specimens.size == old @specimens.size
  claim every at, before in old @specimens {
    @specimens[at].id == before.id
      and @specimens[at].place == before.place
      and @specimens[at].sheet
        == if ids.has(before.id) { Sheet { ..before.sheet, folder } } else { before.sheet }
  }

  @specimens = @specimens.map(it => {
    if ids.has(it.id) { Specimen { ..it, sheet: Sheet { ..it.sheet, folder } } } else { it }
  })
}

pub fn Revision.remove_specimen(edit self, id: SpecimenId) {
  claim fails == any name in @names { name.type_specimen == id }
  claim if fails {
    self == old self
  } else {
    @specimens == (old @specimens).filter(it => it.id != id)
  }

  claim @names == old @names and @choices == old @choices

  if @names.any(name => name.type_specimen == id) { fail Refusal.is_a_type }
  @specimens.retain(specimen => specimen.id != id)
}

pub fn Revision.add_name(edit self, citation: Citation, type_specimen: SpecimenId) {
  require citation.spelling.is_well_formed()

  spec has_type = any specimen in old @specimens { specimen.id == type_specimen }
  spec is_taken = any name in old @names { name.spelling == citation.spelling }

  // The name is entered as it was given, with that type, and the others stay as they were.
  claim succeeds == (has_type and not is_taken)
  claim if fails {
    self == old self
  } else {
    @names.last() is some(added)
      and @names == old @names + [added]
      and added.type_specimen == type_specimen
      and added.is_cited_as(citation)
  }

  claim @specimens == old @specimens

  // It starts with no choices, even if a file had one with its id.
  claim if succeeds and @names.last() is some(added) {
    @choices == (old @choices).filter(it => it.chosen != added.id and it.over != added.id)
  }

  if @names.any(name => name.spelling == citation.spelling) { fail Refusal.name_taken }
  if @specimen(type_specimen) is none { fail Refusal.missing }
  id = NameId(@next_id)
  @next_id += 1
  @names.push(Name(id, type_specimen, citation))
  @choices.retain(choice => not choice.is_about(id))
}

// The species' names that would be respelled if the name `was` were corrected to `now`.
pub fn Revision.followers(self, was: Spelling, now: Spelling) -> List<Spelling> {
  claim result.size == @names.count(name => follows(name, was, now))
  claim every spelling: Spelling {
    result.has(spelling)
      == any name in @names { name.spelling == spelling and follows(name, was, now) }
  }

  respelling = Respelling.between(was, now) else return []
  @names
    .filter(it => not it.is_genus() and it.spelling.genus == respelling.from)
    .map(it => it.spelling)
}

// Whether `name` is of a species that was published in the genus `was`, which gets another word.
spec fn follows(name: Name, was: Spelling, now: Spelling) -> Bool {
  was.epithet is none
    and now.epithet is none
    and now.genus != was.genus
    and name.spelling.epithet is not none
    and name.spelling.genus == was.genus
}

pub fn Revision.correct_name(edit self, id: NameId, citation: Citation) {
  require citation.spelling.is_well_formed()

  // No correction ties a name to another specimen.
  claim @names.size == old @names.size
  claim every at, before in old @names {
    @names[at].id == before.id and @names[at].type_specimen == before.type_specimen
  }

  spec word = citation.spelling.genus
  spec is_here = any name in old @names { name.id == id }
  spec is_taken = any name in old @names { name.id != id and name.spelling == citation.spelling }
  spec would_clash = any genus in old @names {
    genus.id == id and any name in old @names {
      follows(name, genus.spelling, citation.spelling)
        and any other in old @names { other.spelling == Spelling { ..name.spelling, genus: word } }
    }
  }

  // It's made as it was given. A genus's species get its new word, and nothing else changes.
  claim succeeds == (is_here and not is_taken and not would_clash)
  claim if fails { self == old self }
  claim every target in old @names {
    if succeeds and target.id == id {
      every at, before in old @names {
        if before.id == id {
          @names[at].is_cited_as(citation)
        } else if follows(before, target.spelling, citation.spelling) {
          @names[at] == Name { ..before, spelling: Spelling { ..before.spelling, genus: word } }
        } else {
          @names[at] == before
        }
      }
    }
  }

  // No species is left behind under a genus's old word, and no other genus's names are touched.
  claim every target in old @names {
    if target.id == id and target.is_genus() and citation.spelling.epithet is none {
      fails
        or word == target.spelling.genus
        or every name in @names { name.spelling.genus != target.spelling.genus }
    }
  }

  claim every target in old @names {
    every at, before in old @names {
      if target.id == id and before.spelling.genus != target.spelling.genus { @names[at] == before }
    }
  }

  claim @specimens == old @specimens and @choices == old @choices

  if @names.any(name => name.id != id and name.spelling == citation.spelling) {
    fail Refusal.name_taken
  }

  at = @names.find_where(name => name.id == id) else fail Refusal.missing
  if Respelling.between(@names[at].spelling, citation.spelling) is some(respelling) {
    followers = @followers(@names[at].spelling, citation.spelling)
    if followers.first_where(it => @spelled(respelling.applied_to(it)) is not none) is some(was) {
      fail Refusal.respelling_taken(was, respelling.applied_to(was))
    }

    prove every name in @names {
      if follows(name, @names[at].spelling, citation.spelling) {
        followers.has(name.spelling) and @spelled(respelling.applied_to(name.spelling)) is none
      }
    }

    @names = @names.map(it => Name { ..it, spelling: respelling.applied_to(it.spelling) })
  }

  @names[at] = Name(id, @names[at].type_specimen, citation)
}

pub fn Revision.remove_name(edit self, id: NameId) {
  // Just that name goes, with the choices on it.
  claim @specimens == old @specimens and @names == (old @names).filter(name => name.id != id)
  claim @choices == (old @choices).filter(it => it.chosen != id and it.over != id)

  @names.retain(name => name.id != id)
  @choices.retain(choice => not choice.is_about(id))
}

// Records that the botanist prefers `chosen` to each of the others. To settle a tie, `ties.answer`
// says which names those have to be.
pub fn Revision.choose(edit self, chosen: NameId, among: [NameId]) {
  claim @names == old @names and @specimens == old @specimens

  // It adds those choices, drops any that say the opposite, and leaves the rest.
  claim every choice: Choice {
    @choices.has(choice)
      == if choice.chosen == chosen and among.has(choice.over) {
        choice.over != chosen
      } else {
        (old @choices).has(choice) and not (choice.over == chosen and among.has(choice.chosen))
      }
  }

  for over in among {
    if over == chosen { continue }
    @reopen_tie([chosen, over])
    @choices.push(Choice { chosen, over })
  }
}

pub fn Revision.reopen_tie(edit self, tied: [NameId]) {
  claim @names == old @names and @specimens == old @specimens

  // Just the choices between two of these names go.
  claim every choice: Choice {
    @choices.has(choice)
      == ((old @choices).has(choice) and not (tied.has(choice.chosen) and tied.has(choice.over)))
  }

  @choices.retain(choice => not (tied.has(choice.chosen) and tied.has(choice.over)))
}
