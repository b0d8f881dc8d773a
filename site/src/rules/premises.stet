// What the botanist had in front of them when they decided something. Another tab may have changed
// it since. An id alone is no guide, since after an Undo or in another file it can be reused.
import ./folders { Job }
import ./moves { Move }
import ./names { Name, Spelling }
import ./revision { Refusal, Revision }
import ./specimens { Specimen }

pub type Premise =
  | nothing
  | names(List<Name>)
  | correction(Name, now: Spelling, followers: List<Spelling>)
  | specimen(Specimen)  // Only what's on its sheet matters, and not where it's placed.
  | move(Move, involved: List<Specimen>)
  | jobs(List<Job>)
  | everything(Revision)

pub fn of_correction(revision: Revision, name: Name, now: Spelling) -> Premise {
  :correction(name, now, revision.followers(name.spelling, now))
}

pub fn of_move(revision: Revision, move: Move) -> Premise { :move(move, involved(revision, move)) }

// The sheets that a move carries, and those that they would join.
fn involved(revision: Revision, move: Move) -> List<Specimen> {
  revision.specimens.filter(it => {
    move.load.carries(it) or (move.target is :into(group) and it.is_in(group))
  })
}

// Fails unless the revision still has what was seen.
pub fn Premise.check(self, revision: Revision) {
  match self {
    :nothing => {}
    :names(seen) => for name in seen {
      now = revision.name(name.id) else fail Refusal.missing
      if now != name { fail Refusal.changed }
    }
    :correction(name, now, seen) => {
      Premise.names([name]).check(revision)
      if revision.followers(name.spelling, now) != seen { fail Refusal.changed }
    }
    :specimen(seen) => {
      now = revision.specimen(seen.id) else fail Refusal.missing
      if now.sheet != seen.sheet { fail Refusal.changed }
    }
    :move(move, seen) => if involved(revision, move) != seen { fail Refusal.changed }
    :jobs(seen) => if folders.jobs(revision) != seen { fail Refusal.changed }
    :everything(seen) => if revision != seen { fail Refusal.changed }
  }
}
