// Names the changes that another tab's save took the place of, until the botanist has seen them.
import ./desk
import ./saving

pub view LostChanges() {
  if saving.lost.is_empty() { return }
  <div class="alert danger lost" role="alert">
    <div>
      <strong>
        if saving.lost.size == 1 {
          "This change wasn't kept."
        } else {
          "These changes weren't kept."
        }
      </strong>
      " That can happen when two tabs save at once."
      <ul>
        for receipt in saving.lost { <li>{receipt.decision}</li> }
      </ul>
    </div>
    <button class="small" on.click={saving.dismiss_lost()}>"Dismiss"</button>
  </div>
}
