// What's saved in the browser: a revision, and the latest changes that led to it.
import format { Flat }
import json { Json }
import ./revision { Revision }

pub const most_listed = 50

pub type ChangeId = distinct Text

// In JSON it's a revision with one more field, so either can be read as the other.
pub data Save { revision: Flat<Revision>, changes: List<ChangeId> = [] }
pub Save is Json

// A save that lists nothing is from an older version of the page, and there's no telling what it
// was built on.
pub fn Save.has_lost(self, id: ChangeId) -> Bool {
  not @changes.is_empty() and not @changes.has(id)
}

pub fn Save.followed_by(self, id: ChangeId, revision: Revision) -> Save {
  claim result.revision.value == revision and result.changes.has(id)

  // No change that was lost is passed off as kept.
  claim every other: ChangeId {
    if other != id and @has_lost(other) { result.has_lost(other) }
  }

  Save { revision: Flat(revision), changes: (@changes + [id]).last_items(most_listed) }
}
