// Names the changes that another tab's save took the place of, until the botanist has seen them.
import ./desk

pub view LostChanges() {
  if desk.lost.is_empty() { return }
  <div class="alert danger lost" role="alert">
    <div>
      <strong>
        if desk.lost.size == 1 { "This change wasn't kept." } else { "These changes weren't kept." }
      </strong>
      " That can happen when two tabs save at once."
      <ul>
        for change in desk.lost { <li>{change.decision}</li> }
      </ul>
    </div>
    <button class="small" on.click={desk.dismiss_lost()}>"Dismiss"</button>
  </div>
}
