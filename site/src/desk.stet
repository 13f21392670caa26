// The job that's open, which is saved in the browser at every change.
import page
import storage
import time { Date }
import extra/undo
import ./examples
import ./rules/comparison { compare }
import ./rules/correction { Correction }
import ./rules/equipment { Listing }
import ./rules/history { Entry }
import ./rules/item { Figures, Item, Sighting }
import ./rules/job { Job, Stamp }
import ./rules/pasted_list

pub data Replaced {}

pub Replaced is Shown {
  fn text(self) -> Text {
    "The job has been replaced since this form was opened, in another tab or by Undo, so nothing was saved."
  }
}

var versions = undo.History<Job>.new(max_steps: 200)

// Whether the last change was a key in the field that has the cursor, so that the next key joins it
// in one step to undo.
var is_undo_step_open = false

live store = storage.slot(
  "job",
  examples.heavy_four_seater(),
  area: :unsent,
  on.outside_change: forget_versions(),
)

pub live open_job = @store.value
pub live stamp = @open_job.stamp
pub live units = @open_job.units
pub live items = @open_job.equipment.items
pub live corrections = @open_job.equipment.corrections
pub live comparison = compare(@open_job)
pub live can_undo = @versions.can_undo()
pub live can_redo = @versions.can_redo()
pub live is_unreadable = @store.is_unreadable

pub fn item(id: Int) -> Item {
  @items.first_where(listed => listed.id == id) else panic("only a listed item has a row")
}

pub fn change<R: Owned, E>(make_change: pure fn(edit Job) -> R fails E) -> R fails E {
  before = copy @open_job
  outcome = @store.change(make_change)
  if @open_job.unstamped() != before.unstamped() { @versions.record(before) }
  close_undo_step()
  outcome
}

// Every form saves through this, with the stamp of the job that was open when it appeared.
fn change_in<R: Owned, E>(begun_in: Stamp, make_change: pure fn(edit Job) -> R fails E) -> R
    fails E | Replaced {
  change(it => {
    if it.stamp != begun_in { fail Replaced {} }
    make_change(edit it)
  })
}

// Saves one key's change to some text. All the keys until `close_undo_step` are undone together.
pub fn save_typing(make_change: pure fn(edit Job)) {
  before = copy @open_job
  @store.change(make_change)
  if @is_undo_step_open or @open_job == before { return }
  @versions.record(before)
  @is_undo_step_open = true
}

pub fn close_undo_step() { @is_undo_step_open = false }

fn forget_versions() {
  @versions.clear()
  close_undo_step()
}

pub fn replace_job(next: Job) {
  stamped = Job { ..next, stamp: page.uuid() }
  change(it => it = stamped)
}

pub fn undo_change() {
  var shown = copy @open_job
  if @versions.undo(edit shown) { @store.set(shown) }
  close_undo_step()
}

pub fn redo_change() {
  var shown = copy @open_job
  if @versions.redo(edit shown) { @store.set(shown) }
  close_undo_step()
}

// `shown` is the item as it was when its form was opened. Without one, this adds an item.
pub fn save_item(begun_in: Stamp, shown: Item?, listing: Listing, sighting: Sighting, note: Str) {
  change_in(begun_in, it => {
    known_id = shown.map(listed => it.equipment.id_if_unchanged(listed))
    if known_id is some(id) { it.equipment.relist(id, listing) }
    id = known_id else it.equipment.add(listing)
    it.equipment.inspect(id, sighting)
    it.equipment.annotate(id, note)
  })
}

pub fn delete_item(begun_in: Stamp, shown: Item) {
  change_in(begun_in, it => it.equipment.delete(it.equipment.id_if_unchanged(shown)))
}

// Returns whether a row had more than its four columns.
pub fn paste_items(begun_in: Stamp, text: Str) -> Bool {
  change_in(begun_in, it => pasted_list.add_all(edit it.equipment, text, it.units))
}

pub fn log(begun_in: Stamp, name: Str, chosen: Item?, figures: Figures?, entry: Entry) {
  change_in(begun_in, it => {
    it.equipment.check_choice(name, chosen)
    it.equipment.log(name, figures, entry)
  })
}

pub fn amend_entry(begun_in: Stamp, shown: Item, index: Size, date: Date, reference: Str) {
  change_in(
    begun_in,
    it => it.equipment.amend(it.equipment.id_if_unchanged(shown), index, date, reference),
  )
}

pub fn delete_latest_entry(begun_in: Stamp, shown: Item) {
  change_in(begun_in, it => it.equipment.delete_latest_entry(it.equipment.id_if_unchanged(shown)))
}

pub fn inspect(id: Int, sighting: Sighting) { change(it => it.equipment.inspect(id, sighting)) }

pub fn annotate(id: Int, note: Str) { change(it => it.equipment.annotate(id, note)) }

// As with an item, this adds a correction if none was `shown`.
pub fn save_correction(begun_in: Stamp, shown: Correction?, typed: Correction) {
  change_in(begun_in, it => match shown {
    some(saved) => it.equipment.edit_correction(saved, typed)
    none => it.equipment.add_correction(typed)
  })
}

pub fn delete_correction(begun_in: Stamp, shown: Correction) {
  change_in(begun_in, it => it.equipment.delete_correction(shown))
}
