// A taxon is a genus or a species, with its specimens and what the rule made of its names.
import ./naming { Accepted, Outcome }
import ./revision { Revision }
import ./specimens { Group, Specimen }

pub data Taxon { key group: Group, members: List<Specimen>, outcome: Outcome }

pub fn taxon(revision: Revision, group: Group) -> Taxon {
  Taxon { group, members: revision.members(group), outcome: naming.outcome(revision, group) }
}

pub fn genera(revision: Revision) -> List<Taxon> {
  revision.genera().map(id => taxon(revision, :genus(id)))
}

pub fn species(revision: Revision) -> List<Taxon> {
  revision.species().map(place => taxon(revision, :species(place.species)))
}

pub fn all(revision: Revision) -> List<Taxon> { genera(revision) + species(revision) }

// The accepted names that nobody has published yet, in alphabetical order.
pub fn new_pairings(taxa: [Taxon]) -> List<Accepted> {
  taxa.filter_map(it => it.new_pairing()).sorted_by(accepted => accepted.spelling.text())
}

pub fn Taxon.new_pairing(self) -> Accepted? {
  if @outcome is :named(accepted) and accepted.entered is none { accepted } else { none }
}

pub fn Taxon.is_named(self) -> Bool { @outcome is :named(_) }

pub fn Taxon.is_within(self, genus: Group) -> Bool { @members.any(member => member.is_in(genus)) }

// Its name. A group that has none is told from the others by its first specimen.
pub fn Taxon.title(self) -> Text {
  if @outcome.spelling() is some(spelling) { return spelling.text() }
  state = if @outcome is :tied(_) | :contested(_, _) { "Undecided" } else { "Unnamed" }
  "{state} {@group.rank()} ({@members.first()?.sheet.label else "empty"})"
}

pub fn Taxon.why_nameless(self) -> Text? {
  match @outcome {
    :named(_) => none
    :no_type => "No {@group.rank()} name has its type here, and a name can't be borrowed."
    :none_eligible => "None of the names whose types are here is eligible."
    :tied(_) => "The dates are tied, so the choice is yours."
    :needs_genus(winner) =>
      "It will take the epithet of {winner.spelling.text()} once its genus has a name."
    :contested(winner, rival) => "{winner.spelling.text()} and {rival.spelling.text()} would give two species the same name. Enter that name for one of them, or reject one of the two."
  }
}
