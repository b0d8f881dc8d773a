// Dragging. Nothing changes until the drop, and meanwhile a card by the pointer says what would.
import browser
import extra/sortable/dragging
import ./decisions
import ./desk
import ./rules/effects
import ./rules/moves { Load, Move, Target }

pub var held: Load? = none
var target: Target? = none
var surface: HTMLElement? = none

live drag =
  dragging.drag<Load>(on.lift: lift(value), on.follow: aim(), on.drop: drop(), on.cancel: let_go())

pub live pointer = @drag.pointer

live move: Move? = if @held is some(load) and @target is some(target) {
  Move { load, target }
} else {
  none
}

// What a drop would do now, if anything.
pub live preview = foresee(@move)

fn foresee(planned: Move?) -> desk.News? {
  after = try desk.revision.after(try planned)
  desk.News {
    decision: effects.describe(desk.revision, try planned),
    effects: effects.between(desk.revision, after),
  }
}

// The box that things are dragged in, which scrolls when they near its edge.
pub fn work_on(element: HTMLElement) { @surface = element }

pub fn press(load: Load, event: PointerEvent, on_handle: Bool = false) {
  @drag.begin(load, event.handle, on_handle: on_handle)
}

pub fn is_over(place: Target) -> Bool { @target == place and @preview is not none }

// An element takes drops by having this as its `data-drop`.
pub fn drop_key(place: Target) -> HtmlName {
  match place {
    :into(:genus(id)) => "genus-{Int(id)}"
    :into(:species(id)) => "species-{Int(id)}"
    :new_genus => "new-genus"
    :unsorted => "unsorted"
  }
}

fn lift(load: Load) {
  @held = load
  if @surface is some(element) { @drag.capture_in(element) }
  aim()
}

fn aim() { @target = target_under_pointer() }

fn target_under_pointer() -> Target? {
  // A genus can't go into a species, so it falls through to the genus around that.
  selector = if @held is some(:whole(:genus(_))) {
    "[data-drop]:not(.species)"
  } else {
    "[data-drop]"
  }

  under = try document.element_from_point(@pointer.x, @pointer.y)
  found = try under.closest(selector)?.get_attribute("data-drop")
  targets = (desk.genera + desk.species).map(it => Target.into(it.group)) + [:new_genus, :unsorted]
  targets.first_where(it => drop_key(it) == found)
}

fn drop() {
  aim()
  if copy @move is some(move) { decisions.make(move) }
  let_go()
}

fn let_go() { (@held, @target) = (none, none) }

task scroll_at_edges {
  run while @held is not none

  var last_frame = await Window.next_frame()
  loop {
    now = await Window.next_frame()
    if @surface is some(element) { @drag.scroll_near_edges(element, now - last_frame) }
    last_frame = now
    aim()
  }
}

task cancel_at_escape {
  run while @held is not none

  await Window.wait_for_key("Escape")
  @drag.stop()
  let_go()
}
