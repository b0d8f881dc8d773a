// The frame that the two forms share. A stray click outside doesn't close it, so no entry is lost.
import widgets/dialog

pub view RecordDialog(
  title: Str,
  problem: Str?,
  can_delete: Bool,
  children: view(),
  on.save,
  on.delete,
  on.close,
) {
  <dialog.AlertDialog aria-label={title} on.close={on.close()}>
    <h2>{title}</h2>
    <form autocomplete="off" on.submit={on.save()}>
      children()
      if problem is some(message) { <p class="alert danger" role="alert">{message}</p> }
      <footer>
        if can_delete {
          <button
            type="button"
            class="ghost danger"
            style.margin-inline-end="auto"
            on.click={on.delete()}
          >
            "Delete"
          </button>
        }
        <button type="button" on.click={on.close()}>"Cancel"</button>
        <button class="primary">"Save"</button>
      </footer>
    </form>
  </dialog.AlertDialog>
}
