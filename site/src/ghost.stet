// What follows the pointer during a drag: the thing in hand, and what dropping it would do.
import ./desk
import ./dock { Effects }
import ./hand
import ./rules/effects
import ./rules/moves { Load }
import ./sheets { SheetFace }

const most_effects = 5

pub view Ghost() {
  if hand.held is some(load) { <Held load={load}/> }
}

view Held(load: Load) {
  var window = Window.size()

  // The card opens toward the middle of the window, so that it's never cut off.
  <div
    class="held"
    class.opens-up={hand.pointer.y > F64(@window.1) * 0.6}
    style.--x="{hand.pointer.x}px"
    style.--y="{hand.pointer.y}px"
  >
    if load is :sheets(ids) {
      <div class="pile">
        for id in ids.first_items(3) key id {
          if desk.revision.specimen(id) is some(specimen) {
            <div><SheetFace specimen={specimen}/></div>
          }
        }
      </div>
    }
    <div class="forecast">
      if hand.preview is some(preview) {
        <strong>{preview.decision}</strong>
        <Effects effects={preview.effects.first_items(most_effects)}/>
        if preview.effects.size > most_effects {
          <span class="muted">"And {preview.effects.size - most_effects} more."</span>
        }
      } else {
        <span class="muted">
          "Drop {effects.load_title(desk.revision, load)} on another group."
        </span>
      }
    </div>
  </div>
}
