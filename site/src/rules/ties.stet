// Putting a tie to the botanist, and taking down their answer. priority.stet says when there's one.
import ./names { Name }
import ./naming { eligible, genus_above, is_eligible, leads }
import ./priority
import ./revision { Revision }
import ./specimens { Group }

// The names that are level at the top, whether or not the botanist has chosen among them. They're
// what a tie offers, and what reopening it asks about again.
pub fn leaders(revision: Revision, group: Group) -> List<Name> {
  claim every name: Name { result.has(name) == leads(revision, group, name) }

  candidates = eligible(revision, group, genus_above(revision, group))
  prove every name: Name { candidates.has(name) == is_eligible(revision, group, name) }
  priority.front_runners(candidates)
}

// The botanist puts `chosen` first among these names.
pub type Answer { pub readonly chosen: Name, pub readonly among: List<Name> }

// An answer covers the names on offer. It also covers any that `chosen` has lost to before, or that
// earlier choice would still stand against it.
pub fn answer(revision: Revision, group: Group, chosen: Name) -> Answer {
  claim result.chosen == chosen
  claim every name: Name {
    result.among.has(name)
      == (leads(revision, group, name)
        or (is_eligible(revision, group, name)
          and priority.has_lost_to(chosen, name, revision.choices)))
  }

  offered = leaders(revision, group)
  candidates = eligible(revision, group, genus_above(revision, group))
  among =
    candidates.filter(it => offered.has(it) or priority.has_lost_to(chosen, it, revision.choices))
  Answer { chosen, among }
}

pub fn Answer.record_in(self, edit revision: Revision) {
  revision.choose(@chosen.id, @among.map(name => name.id))
}
