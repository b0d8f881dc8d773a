// What the botanist can decide outside the two forms. Each decision has a name to be reported by, a
// premise that has to hold still, and its change to the revision.
import widgets/toasts
import ./desk
import ./rules/effects
import ./rules/folders
import ./rules/imports { Preview }
import ./rules/moves { Move }
import ./rules/names { Name }
import ./rules/premises { Premise }
import ./rules/revision { Revision }
import ./rules/specimens { Group }
import ./rules/ties

pub fn open(other: Revision) {
  change_or_warn("Open", :nothing, it => it = copy other)
  desk.clear_news()
}

pub fn make(move: Move) {
  first = copy desk.revision.specimens.first_where(it => move.load.carries(it))?.id else return
  (decision, premise) =
    (effects.describe(desk.revision, move), premises.of_move(desk.revision, move))
  change_or_warn(decision, premise, it => if it.after(move) is some(moved) { it = moved })

  // The focus goes with the sheets, which also scrolls to where they've landed.
  Window.focus("sheet-{Int(first)}")
}

pub fn settle_tie(group: Group, chosen: Name) {
  answer = ties.answer(desk.revision, group, chosen)
  change_or_warn(
    "Choose {chosen.spelling.text()}",
    :names(answer.among),
    it => answer.record_in(edit it),
  )
}

pub fn reopen_tie(tied: [Name]) {
  change_or_warn("Reopen the tie", :names(tied), it => it.reopen_tie(tied.map(name => name.id)))
}

pub fn finish_jobs() {
  change_or_warn("Mark the folders as done", :jobs(desk.jobs), it => it = folders.refiled(it))
}

// Fails if the revision is no longer the one that was previewed.
pub fn carry_out(preview: Preview) {
  after = preview.after else return
  desk.change(
    "Import a table of {preview.subject.name}",
    :everything(preview.before),
    it => it = copy after,
  )
}

// For a decision that has no form to show a refusal in.
fn change_or_warn(decision: Str, premise: Premise, make_change: fn(edit Revision)) {
  desk.change(decision, premise, make_change) catch refusal {
    toasts.show(refusal.message(), kind: :warning)
  }
}
