// The revision as the browser's storage has it, which every tab shares.
//
// That storage has no lock, so one tab's save can replace another's unseen. To find out when it
// has, each change gets an id, and leaves a receipt under a key of its own, which no other tab
// writes over. A save lists the ids of the changes that led to it. So a change was lost if it has a
// receipt and the save doesn't list it.
import format { Flat }
import page
import storage
import ./desk
import ./rules/example
import ./rules/revision { Revision }
import ./rules/saves { ChangeId, Save }

const save_key = "revision"
const receipt_prefix: Text = "{save_key}.change."

// The slot copies a save that it can't read to this key, before it writes over it.
const set_aside_key: Text = "{save_key}.unread"

// `decision` is what the foot of the page called the change.
pub data Receipt { key id: ChangeId, decision: Text }

// The receipts of the changes that were lost, oldest first.
pub var lost: List<Receipt> = []
var has_set_aside = set_aside() is not none

live saved = storage.slot(
  save_key,
  Save { revision: Flat(example.lanternworts()) },
  area: :unsent,
  on.outside_change: take_in_outside_save(),
)

live other_tabs_receipts = storage.watch(receipt_prefix, on.outside_change: catch_up_on_lost())

pub live is_example = @saved.found is none
pub live is_unreadable = @saved.is_unreadable
pub live has_unread_save = @is_unreadable or @has_set_aside

pub fn latest() -> Revision { @saved.value.revision.value }

// Another tab may have saved something that this one hasn't yet heard of.
pub fn catch_up() { @saved.read_again() }

fn take_in_outside_save() {
  desk.forget_past()
  @has_set_aside = set_aside() is not none
  list_lost()
}

// Other tabs hear of these writes in order, so none finds a receipt without a save that lists it.
pub fn save(decision: Str, revision: Revision) {
  id = new_id()
  next = @saved.value.followed_by(id, revision)

  // A save lists only the latest changes. One that drops off the list was kept, but its receipt
  // would make it seem lost.
  for older in receipt_ids() {
    if next.has_lost(older) and not @saved.value.has_lost(older) { discard_receipt(older) }
  }

  @saved.set(next)
  _ = Storage.set(:unsent, receipt_key(id), decision)
  @has_set_aside = set_aside() is not none
}

task list_lost_on_opening { catch_up_on_lost() }

fn catch_up_on_lost() {
  catch_up()
  list_lost()
}

fn list_lost() {
  @lost = receipt_ids().filter(id => @saved.value.has_lost(id)).filter_map(id => receipt(id))
}

pub fn dismiss_lost() {
  for seen in @lost { discard_receipt(seen.id) }
  @lost = []
}

// Ids sort in the order that they were made, and the storage lists its keys sorted.
fn new_id() -> ChangeId { ChangeId("{Clock.now().ms()} {page.uuid()}") }

fn receipt_key(id: ChangeId) -> Text { "{receipt_prefix}{Text(id)}" }

fn receipt_ids() -> List<ChangeId> {
  Storage.keys(:unsent).filter_map(key => ChangeId(Text(try key.strip_prefix(receipt_prefix))))
}

fn receipt(id: ChangeId) -> Receipt? {
  Receipt { id, decision: try Storage.get(:unsent, receipt_key(id)) }
}

pub fn discard_receipt(id: ChangeId) {
  claim before Storage.set(_, key, _) { key != save_key }

  _ = Storage.set(:unsent, receipt_key(id), none)
}

// The text of the latest save that couldn't be read.
pub fn unread_save() -> Text? {
  catch_up()
  if @is_unreadable { Storage.get(:unsent, save_key) } else { set_aside() }
}

fn set_aside() -> Text? { Storage.get(:unsent, set_aside_key) }
