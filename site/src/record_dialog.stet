// What the forms for a name and for a specimen share. Each adds its own fields, and says what
// saving and deleting do.
import widgets/dialog
import ./rules/drafts { Mistake }
import ./rules/revision { Refusal }

pub helper record_form<Record: Copy + Owned>() {
  pub var is_open = false
  pub var original: Record? = none  // What's being corrected, or none if it's a new one.
  pub var problem: Text? = none

  pub fn open(record: Record?) { (@is_open, @original, @problem) = (true, record, none) }

  pub fn close() { @is_open = false }

  // Closes the form if the change is made. Otherwise it stays as it was typed, and says why.
  pub fn attempt(change: fn() fails Mistake | Refusal) {
    change() catch error {
      @problem = match error {
        Mistake(mistake) => mistake.message
        Refusal(refusal) => refusal.message()
      }

      return
    }

    close()
  }
}

// A stray click outside doesn't close it, so no entry is lost.
pub view RecordDialog<Record: Copy + Owned>(
  form: record_form<Record>,
  title: Str,
  children: view(),
  on.save,
  on.delete: Record,
) {
  <dialog.AlertDialog aria-label={title} on.close={form.close()}>
    <h2>{title}</h2>
    <form autocomplete="off" on.submit={on.save()}>
      children()
      if form.problem is some(message) { <p class="alert danger" role="alert">{message}</p> }
      <footer>
        if form.original is some(record) {
          <button
            type="button"
            class="ghost danger"
            style.margin-inline-end="auto"
            on.click={on.delete(record)}
          >
            "Delete"
          </button>
        }
        <button type="button" on.click={form.close()}>"Cancel"</button>
        <button class="primary">"Save"</button>
      </footer>
    </form>
  </dialog.AlertDialog>
}
