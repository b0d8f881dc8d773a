// What each group is called, worked out afresh from the types that it holds. What's proved beyond
// the claims here is in naming_proofs.stet.
import ./names { Name, Spelling }
import ./priority
import ./revision { Revision }
import ./specimens { Group }

// A group's name. A species takes the epithet of `winner` and the name of the genus that it's in.
// `entered` is the name that's spelled that way, and is none for a new pairing.
pub data Accepted { spelling: Spelling, winner: Name, entered: Name? }

pub type Outcome =
  | no_type
  | none_eligible
  | tied(List<Name>)
  | needs_genus(winner: Name)
  | contested(winner: Name, rival: Name)  // Another species would get the same new pairing.
  | named(Accepted)

// Why a name can't be used. An epithet is taken if pairing it with the genus would spell a name
// that has another type, or one that's rejected.
pub type Bar = rejected | epithet_taken(by: Name)

pub spec fn holds_type(revision: Revision, group: Group, name: Name) -> Bool {
  name.is_genus() == (group is :genus(_)) and any specimen in revision.specimens {
    specimen.id == name.type_specimen and specimen.is_in(group)
  }
}

// The names of this group's rank whose types are in it.
pub fn names_in(revision: Revision, group: Group) -> List<Name> {
  claim every name in result {
    revision.names.has(name) and holds_type(revision, group, name)
  }

  claim every name in revision.names {
    if holds_type(revision, group, name) { result.has(name) }
  }

  members = revision.members(group)
  revision.names.filter(name => {
    name.is_genus() == (group is :genus(_))
      and members.any(member => member.id == name.type_specimen)
  })
}

// `genus` is the name that an epithet would be paired with, if there's one yet.
pub fn bar(revision: Revision, name: Name, genus: Name?) -> Bar? {
  spec is_taken = genus is some(above) and any other in revision.names {
    other.spelling.genus == above.spelling.genus
      and other.spelling.epithet == name.spelling.epithet
      and (other.type_specimen != name.type_specimen or other.standing == :rejected)
  }

  claim (result is none) == (name.standing != :rejected and not is_taken)

  if name.standing == :rejected { return :rejected }
  pairing = Spelling { ..name.spelling, genus: (try genus).spelling.genus }
  obstacle = try revision.names.first_where(other => {
    other.spelling == pairing
      and (other.type_specimen != name.type_specimen or other.standing == :rejected)
  })

  :epithet_taken(obstacle)
}

pub fn eligible(revision: Revision, group: Group, genus: Name?) -> List<Name> {
  claim every name: Name {
    result.has(name)
      == (revision.names.has(name)
        and holds_type(revision, group, name)
        and bar(revision, name, genus) is none)
  }

  names_in(revision, group).filter(name => bar(revision, name, genus) is none)
}

// The accepted name of the genus above this group.
pub fn genus_above(revision: Revision, group: Group) -> Name? {
  claim if result is some(name) {
    revision.names.has(name)
      and revision.parent(group) is some(genus)
      and holds_type(revision, genus, name)
  }

  candidates = eligible(revision, try revision.parent(group), none)
  if priority.decide(candidates, revision.choices) is :won_by(name) { name } else { none }
}

pub spec fn is_eligible(revision: Revision, group: Group, name: Name) -> Bool {
  opaque

  claim if result { revision.names.has(name) }

  revision.names.has(name)
    and holds_type(revision, group, name)
    and bar(revision, name, genus_above(revision, group)) is none
}

// Whether it's eligible, and no name that's eligible outranks it.
pub spec fn leads(revision: Revision, group: Group, name: Name) -> Bool {
  is_eligible(revision, group, name) and every rival in revision.names {
    not (is_eligible(revision, group, rival) and priority.outranks(rival, name))
  }
}

// Whether it leads, the botanist has chosen it over each other name that does, and it has lost no
// choice to an eligible name that's still tied with it.
pub spec fn wins(revision: Revision, group: Group, name: Name) -> Bool {
  leads(revision, group, name)
    and (every rival in revision.names {
      if rival != name and leads(revision, group, rival) {
        revision.choices.has(priority.Choice { chosen: name.id, over: rival.id })
      }
    })
    and every rival in revision.names {
      not (is_eligible(revision, group, rival)
        and priority.has_lost_to(name, rival, revision.choices))
    }
}

pub fn outcome(revision: Revision, group: Group) -> Outcome {
  // A group with no type is unnamed, and one that has a type is never said to have none.
  claim (result is :no_type)
    == every name in revision.names { not holds_type(revision, group, name) }

  // A group's name comes from a type that it holds, and is never a rejected one.
  claim if result.winner() is some(winner) {
    revision.names.has(winner)
      and holds_type(revision, group, winner)
      and winner.standing != :rejected
  }

  // It's the winner's epithet, after the name of the genus.
  claim if result is :named(accepted) {
    accepted.spelling.epithet == accepted.winner.spelling.epithet
      and accepted.spelling.genus
        == (genus_above(revision, group) else accepted.winner).spelling.genus
  }

  // Not even a new pairing can spell a name whose type is somewhere else, or a rejected one.
  claim if result is :named(accepted) {
    every name in revision.names {
      if name.spelling == accepted.spelling {
        holds_type(revision, group, name) and name.standing != :rejected
      }
    }
  }

  // A group that has a clear winner gets it, wherever it's listed, and a tie offers just the
  // leaders.
  claim every name in revision.names { (result.winner() == name) == wins(revision, group, name) }
  claim if result is :tied(offered) {
    offered.size >= 2 and every name: Name { offered.has(name) == leads(revision, group, name) }
  }

  // Any eligible name leads to a winner or a tie.
  claim (result is :no_type | :none_eligible)
    == every name in revision.names { not is_eligible(revision, group, name) }

  // Only a species waits for its genus, and only while that has no name.
  claim (result is :needs_genus(_))
    == (result.winner() is not none
      and group is :species(_)
      and genus_above(revision, group) is none)

  // A species is contested, and not named, if another in its genus has won the same epithet.
  claim if result is :contested(winner, rival) {
    group is :species(_) and namesake(revision, group, winner) == rival
  }

  claim if result is :named(accepted) and group is :species(_) {
    namesake(revision, group, accepted.winner) is none
  }

  // A pairing is new exactly when no name that was entered is spelled that way.
  claim if result is :named(accepted) {
    every name: Name {
      (accepted.entered == name)
        == (revision.names.has(name) and name.spelling == accepted.spelling)
    }
  }

  if names_in(revision, group).is_empty() { return :no_type }
  match verdict(revision, group) {
    :no_candidate => :none_eligible
    :tied(rivals) => :tied(rivals)
    :won_by(winner) if winner.is_genus() => :named(pair(revision, winner, winner))
    :won_by(winner) => {
      genus = genus_above(revision, group) else return :needs_genus(winner)
      if namesake(revision, group, winner) is some(rival) { return :contested(winner, rival) }
      :named(pair(revision, genus, winner))
    }
  }
}

pub fn verdict(revision: Revision, group: Group) -> priority.Verdict {
  claim every name: Name { (result == :won_by(name)) == wins(revision, group, name) }
  claim if result is :tied(offered) {
    offered.size >= 2 and every name: Name { offered.has(name) == leads(revision, group, name) }
  }

  candidates = eligible(revision, group, genus_above(revision, group))
  prove every name: Name { candidates.has(name) == is_eligible(revision, group, name) }
  prove every name: Name {
    leads(revision, group, name)
      == (candidates.has(name) and every rival in candidates { not priority.outranks(rival, name) })
  }

  found = priority.decide(candidates, revision.choices)
  prove if found is :won_by(winner) { wins(revision, group, winner) }
  prove if found is :tied(offered) {
    every name: Name { offered.has(name) == leads(revision, group, name) }
  }

  prove every name: Name {
    if wins(revision, group, name) {
      every rival in candidates { not priority.has_lost_to(name, rival, revision.choices) }
    }
  }

  prove if found is :tied(_) {
    every name: Name { not wins(revision, group, name) }
  }

  // Choices never go both ways, so only one name can win.
  prove every a: Name {
    every b: Name {
      if wins(revision, group, a) and wins(revision, group, b) { a == b }
    }
  }

  found
}

// A name with the same epithet that has won another species of the same genus.
pub fn namesake(revision: Revision, group: Group, winner: Name) -> Name? {
  revision.names.first_where(rival => {
    rival.spelling.epithet == winner.spelling.epithet
      and home(revision, rival) is some(other)
      and other != group
      and revision.parent(other) == revision.parent(group)
      and verdict(revision, other) == :won_by(rival)
  })
}

// The group of a name's own rank that holds its type, unless that's unsorted.
pub fn home(revision: Revision, name: Name) -> Group? {
  claim every group: Group { (result == group) == holds_type(revision, group, name) }

  place = try revision.specimen(name.type_specimen)?.place
  if name.is_genus() { :genus(place.genus) } else { :species(place.species) }
}

fn pair(revision: Revision, genus: Name, winner: Name) -> Accepted {
  spelling = Spelling { ..winner.spelling, genus: genus.spelling.genus }
  Accepted {
    spelling,
    winner,
    entered: revision.names.first_where(name => name.spelling == spelling),
  }
}

// The name that the rule picked, even if it can't be paired with the genus yet.
pub fn Outcome.winner(self) -> Name? {
  match self {
    :named(accepted) => accepted.winner
    :needs_genus(winner) | :contested(winner, _) => winner
    :no_type | :none_eligible | :tied(_) => none
  }
}

pub fn Outcome.spelling(self) -> Spelling? {
  if self is :named(accepted) { accepted.spelling } else { none }
}

// What follows the name. A new pairing keeps the epithet's first author, in parentheses.
pub fn Accepted.credit(self) -> Text {
  if @entered is some(name) { name.credit() } else { "({@winner.first_author()}) comb. nov." }
}

pub fn Bar.note(self) -> Text {
  match self {
    :rejected => "rejected"
    :epithet_taken(by) if by.standing == :rejected => "{by.spelling.text()} is rejected"
    :epithet_taken(by) => "{by.spelling.text()} is taken"
  }
}
