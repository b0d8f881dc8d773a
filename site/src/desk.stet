// The revision that's open, and its history. `change`, `undo` and `redo` are the only ways to alter
// it, and each ends in `save_and_report`.
import extra/undo { History }
import ./rules/effects { Effect }
import ./rules/folders
import ./rules/premises { Premise }
import ./rules/revision { Refusal, Revision }
import ./rules/taxa
import ./saving
import ./selection

pub const most_undo_steps = 200

// The latest decision, and what came of it.
pub data News { decision: Text, effects: List<Effect> }

pub var news: News? = none
var history = History<Revision>.new(max_steps: most_undo_steps)

pub live revision = saving.latest()
pub live genera = taxa.genera(@revision)
pub live species = taxa.species(@revision)
pub live pairings = taxa.new_pairings(@species)
pub live jobs = folders.jobs(@revision)
pub live can_undo = @history.can_undo()
pub live can_redo = @history.can_redo()

pub fn change(decision: Str, premise: Premise, make_change: fn(edit Revision) fails Refusal) {
  saving.catch_up()
  premise.check(@revision)
  var next = copy @revision
  @history.change(edit next, make_change)
  if next != @revision { save_and_report(decision, next) }
}

pub fn undo() {
  saving.catch_up()
  var earlier = copy @revision
  if @history.undo(edit earlier) { save_and_report("Undo", earlier) }
}

pub fn redo() {
  saving.catch_up()
  var later = copy @revision
  if @history.redo(edit later) { save_and_report("Redo", later) }
}

fn save_and_report(decision: Str, next: Revision) {
  // It's saved first, so that other tabs know of it while its effects take seconds to work out.
  before = copy @revision
  saving.save(decision, next)
  @news = News { decision, effects: effects.between(before, next) }
  selection.clear()
}

pub fn clear_news() { @news = none }

// For when another tab has changed the revision, since undoing past that change would erase it.
pub fn forget_past() {
  @history.clear()
  clear_news()
  selection.clear()
}
