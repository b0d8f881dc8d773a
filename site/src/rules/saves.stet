// A browser has no lock on its storage, so one tab's save can replace another's unseen. To find
// out when it has, each change gets an id, and leaves a receipt that no other tab writes over. A
// save lists the changes that led to it, so one that has a receipt and isn't listed was lost.
import format { Flat }
import json { Json }
import ./revision { Revision }

pub const most_listed = 50

// In JSON it's a revision with one more field, so either can be read as the other.
pub data Save { revision: Flat<Revision>, changes: List<Text> = [] }
pub Save is Json

// A save that lists nothing is from an older version of the page, and there's no telling what it
// was built on.
pub fn Save.has_lost(self, change: Text) -> Bool {
  not @changes.is_empty() and not @changes.has(change)
}

pub fn Save.followed_by(self, change: Text, revision: Revision) -> Save {
  claim result.revision.value == revision and result.changes.has(change)

  // No change that was lost is passed off as kept.
  claim every other: Text {
    if other != change and @has_lost(other) { result.has_lost(other) }
  }

  Save { revision: Flat(revision), changes: (@changes + [change]).last_items(most_listed) }
}
