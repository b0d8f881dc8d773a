// The revision that's open, which is saved in the browser. Every change to it goes through
// `change`, so each can be undone and is reported.
import format { Flat }
import storage
import extra/undo { History }
import ./receipts
import ./rules/effects { Effect }
import ./rules/example
import ./rules/folders
import ./rules/premises { Premise }
import ./rules/revision { Refusal, Revision }
import ./rules/saves { Save }
import ./rules/taxa
import ./selection

pub const most_undo_steps = 200

// The latest decision, and what came of it.
pub data News { decision: Text, effects: List<Effect> }

pub data LostChange { key id: Text, decision: Text }

pub var news: News? = none
pub var lost: List<LostChange> = []
var history = History<Revision>.new(max_steps: most_undo_steps)
var has_set_aside = set_aside() is not none

live saved = storage.slot(
  "revision",
  Save { revision: Flat(example.lanternworts()) },
  area: :unsent,
  on.outside_change: forget_past(),
)

live other_tabs = storage.watch(receipts.prefix, on.outside_change: look_for_lost())

pub live revision = @saved.value.revision.value
pub live genera = taxa.genera(@revision)
pub live species = taxa.species(@revision)
pub live pairings = taxa.new_pairings(@species)
pub live jobs = folders.jobs(@revision)
pub live is_unreadable = @saved.is_unreadable
pub live has_unread_save = @is_unreadable or @has_set_aside
pub live is_example = @saved.found is none
pub live can_undo = @history.can_undo()
pub live can_redo = @history.can_redo()

pub fn change(decision: Str, premise: Premise, make_change: fn(edit Revision) fails Refusal) {
  catch_up()
  premise.check(@revision)
  var next = copy @revision
  @history.change(edit next, make_change)
  if next != @revision { show(decision, next) }
}

pub fn undo() {
  catch_up()
  var earlier = copy @revision
  if @history.undo(edit earlier) { show("Undo", earlier) }
}

pub fn redo() {
  catch_up()
  var later = copy @revision
  if @history.redo(edit later) { show("Redo", later) }
}

pub fn clear_news() { @news = none }

// Another tab may have saved something that this one hasn't yet heard of.
fn catch_up() { @saved.read_again() }

fn show(decision: Str, next: Revision) {
  // It's saved first, so that other tabs know of it while its effects take seconds to work out.
  before = copy @revision
  save(decision, next)
  @news = News { decision, effects: effects.between(before, next) }
  selection.clear()
  @has_set_aside = set_aside() is not none
}

// Other tabs hear of these writes in order, so none finds a receipt without a save that lists it.
fn save(decision: Str, revision: Revision) {
  change = receipts.new_id()
  next = @saved.value.followed_by(change, revision)
  for id in receipts.ids() {
    if next.has_lost(id) and not @saved.value.has_lost(id) { receipts.discard(id) }
  }

  @saved.set(next)
  receipts.leave(change, decision)
}

task look_for_lost_on_opening { look_for_lost() }

fn look_for_lost() {
  catch_up()
  list_lost()
}

fn list_lost() {
  @lost = receipts.ids()
    .filter(id => @saved.value.has_lost(id))
    .filter_map(id => LostChange { id, decision: try receipts.decision(id) })
}

pub fn dismiss_lost() {
  for change in @lost { receipts.discard(change.id) }
  @lost = []
}

// Undoing past another tab's change would erase it.
fn forget_past() {
  @history.clear()
  @news = none
  selection.clear()
  @has_set_aside = set_aside() is not none
  list_lost()
}

// The text of the latest save that couldn't be read.
pub fn unread_save() -> Text? {
  catch_up()
  if @is_unreadable { Storage.get(:unsent, "revision") } else { set_aside() }
}

// The slot copies such a text here before it writes over it.
fn set_aside() -> Text? { Storage.get(:unsent, "revision.unread") }
