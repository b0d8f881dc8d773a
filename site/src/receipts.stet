// What each recent change was called, by its id. Each has a key of its own in the browser's
// storage, so it outlasts a save that loses the change itself (rules/saves.stet).
import page

pub const prefix = "revision.change."

// Ids sort in the order that they were made.
pub fn new_id() -> Text { "{Clock.now().ms()} {page.uuid()}" }

pub fn ids() -> List<Text> {
  Storage.keys(:unsent).filter_map(key => key.strip_prefix(prefix).map(id => Text(id)))
}

pub fn decision(id: Str) -> Text? { Storage.get(:unsent, "{prefix}{id}") }

pub fn leave(id: Str, called: Str) { _ = Storage.set(:unsent, "{prefix}{id}", called) }

pub fn discard(id: Str) {
  claim before Storage.set(_, key, _) { key != "revision" }

  _ = Storage.set(:unsent, "{prefix}{id}", none)
}
