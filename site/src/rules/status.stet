// What has become of each name, and why.
import ./names { Name, Spelling }
import ./naming { Bar, holds_type }
import ./naming_proofs
import ./priority
import ./revision { Revision }
import ./specimens { Group }

pub type Status = accepted | synonym(of: Spelling, why: WhySunk) | unplaced(why: WhyUnplaced)

pub type WhySunk =
  | barred(Bar)
  | gives_epithet
  | other_pairing
  | unprotected
  | later
  | lost_tie
  | later_than_loser

// A name is unplaced when there's no accepted name for it to be a synonym of.
pub table WhyUnplaced | note: Str {
  type_unsorted       | "its type is unsorted"
  tie                 | "waiting for you to settle a tie"
  no_genus            | "its genus has no name"
  contested           | "two species would get the same pairing"
  none_eligible       | "no name in its group is eligible"
}

pub fn status(revision: Revision, name: Name) -> Status {
  // A name's fate is that of the group that holds its type.
  claim every group: Group {
    if holds_type(revision, group, name) {
      match result {
        :accepted => naming.outcome(revision, group).spelling() == name.spelling
        :synonym(of, _) => naming.outcome(revision, group).spelling() == of and of != name.spelling
        :unplaced(_) => naming.outcome(revision, group).spelling() is none
      }
    }
  }

  // The reason that's given for a synonym is true.
  claim if revision.names.has(name) and result is :synonym(_, why) {
    naming.home(revision, name) is some(its_group) and is_true(why, revision, its_group, name)
  }

  claim if naming.home(revision, name) is none { result == :unplaced(:type_unsorted) }

  group = naming.home(revision, name) else return :unplaced(:type_unsorted)
  match naming.outcome(revision, group) {
    :named(accepted) if accepted.spelling == name.spelling => :accepted
    :named(accepted) => {
      bar = naming.bar(revision, name, naming.genus_above(revision, group))
      prove if revision.names.has(name) and bar is none {
        is_true(why_sunk(revision, name, accepted.winner), revision, group, name)
      } by {
        if revision.names.has(name) and bar is none {
          naming_proofs.some_name_leads(revision, group, name)
        }
      }

      :synonym(
        accepted.spelling,
        if bar is some(reason) {
          :barred(reason)
        } else {
          why_sunk(revision, name, accepted.winner)
        },
      )
    }
    :tied(_) => :unplaced(:tie)
    :needs_genus(_) => :unplaced(:no_genus)
    :contested(_, _) => :unplaced(:contested)
    :none_eligible | :no_type => :unplaced(:none_eligible)
  }
}

spec fn is_true(why: WhySunk, revision: Revision, group: Group, name: Name) -> Bool {
  winner = naming.outcome(revision, group).winner() else return false
  match why {
    :barred(bar) => naming.bar(revision, name, naming.genus_above(revision, group)) == bar
    :gives_epithet => name == winner
    :other_pairing =>
      name.type_specimen == winner.type_specimen and name.spelling.genus != winner.spelling.genus
    :unprotected => winner.standing == :protected and name.standing == :ordinary
    :later => winner.date.is_before(name.date)
    :lost_tie => priority.was_chosen(winner, name, revision.choices)
    :later_than_loser => any loser in revision.names {
      priority.was_chosen(winner, loser, revision.choices) and loser.date.is_before(name.date)
    }
  }
}

fn why_sunk(revision: Revision, name: Name, winner: Name) -> WhySunk {
  if name.id == winner.id { return :gives_epithet }
  if name.is_pairing_of(winner) { return :other_pairing }
  if winner.date.is_before(name.date) { return :later }
  if winner.standing != name.standing { return :unprotected }
  if priority.was_chosen(winner, name, revision.choices) { :lost_tie } else { :later_than_loser }
}

pub fn Status.label(self) -> Str {
  match self {
    :accepted => "accepted"
    :synonym(_, _) => "synonym"
    :unplaced(_) => "unplaced"
  }
}

// What a list puts before a name that isn't accepted.
pub fn Status.sign(self) -> Str {
  if self is :unplaced(_) { "?" } else { "=" }
}

// A few words on why a name isn't accepted.
pub fn Status.note(self) -> Text {
  match self {
    :accepted => ""
    :unplaced(why) => why.note
    :synonym(_, :barred(bar)) => bar.note()
    :synonym(_, :gives_epithet) => "gives the epithet"
    :synonym(_, :other_pairing) => "same type, other genus"
    :synonym(_, :unprotected) => "yields to a protected name"
    :synonym(_, :later) => "published later"
    :synonym(_, :lost_tie) => "lost the tie, by your choice"
    :synonym(_, :later_than_loser) => "later than a name that lost the tie"
  }
}
