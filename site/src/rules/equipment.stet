// The equipment list: all that is aboard, has been, or might be. The corrections to today's
// weighing are kept with it, since no name may be in both. This file has the items, and the rest is
// in its parts.
import json { Json }
import time { Date }
import unicode
import ./correction { Correction }
import ./history { Entry, History }
import ./item { Figures, Item, Sighting }
import ./load { Arm, Weight }
import ./names { is_no_name, name_key }

part equipment/corrections, equipment/entries, equipment/stale_forms

pub type Equipment {
  pub readonly items: List<Item>,
  next_id: Int,
  pub readonly corrections: List<Correction> = [],
}
  claim every item in @items { item.id < @next_id }
  claim every i in 1..@items.size { @items[i - 1].id < @items[i].id }

pub Equipment is Json

// What the list says about an item, apart from its history.
pub data Listing { name: Text, weight: Weight, arm: Arm, was_aboard: Bool }

pub type Refusal =
  | unnamed
  | unnamed_correction
  | name_taken(Text)
  | name_of_item(Text)
  | name_of_correction(Text)
  | unlisted
  | no_figures
  | has_entries
  | gone
  | changed
  | changed_since_chosen

pub Refusal is Shown {
  // This isn't a LogLine, which would put quotes and escapes of its own on a name.
  fn text(self) -> Text {
    match self {
      :unnamed => "Give the item a name."
      :unnamed_correction => "Give the correction a name."
      :name_taken(name) =>
        "“{name}” is already listed. If this is another one, add its place or serial number."
      :name_of_item(name) =>
        "“{name}” is on the equipment list, and would count twice as a correction."
      :name_of_correction(name) =>
        "“{name}” is already a correction to today's weighing, and would count twice."
      :unlisted => "Only a listed item can be removed. Pick a listed item, or list it first."
      :no_figures => "Give the new item's weight and arm."
      :has_entries => "The item has logbook entries, so delete those first."
      :gone => "That's no longer in the records."
      :changed => "This has been changed in another tab. Cancel, and look at it again."
      :changed_since_chosen => "This item has been changed in another tab since you chose it. Choose it again, and check it."
    }
  }
}

pub fn Equipment.new() -> Equipment { Equipment { items: [], next_id: 1 } }

// If one part were listed twice, it could be removed once under each listing. This isn't a claim of
// Equipment's, since a job that has already been saved that way could then never be mended.
pub spec fn are_named_apart(items: [Item]) -> Bool {
  items.all_distinct(item => name_key(item.name))
}

pub fn Equipment.named(self, name: Str) -> Item? {
  wanted = name_key(name)
  @items.first_where(item => name_key(item.name) == wanted)
}

pub fn Equipment.repeated_name(self) -> Text? {
  claim (result is none) == are_named_apart(@items)

  var seen = Set<Text>()
  for done, item in @items {
    invariant every key in seen {
      any i in 0..done { key == name_key(@items[i].name) }
    }

    if not seen.add(name_key(item.name)) { return item.name }
  }

  none
}

// Returns the new item's id.
pub fn Equipment.add(edit self, listing: Listing) -> ignorable Int {
  claim if fails {
    identical(self, old self)
  } else {
    @items.size == old @items.size + 1
      and @items[..@items.size - 1] == old @items
      and @items[@items.size - 1] == Item {
        id: result,
        name: unicode.trim(listing.name),
        weight: listing.weight,
        arm: listing.arm,
        history: History(listing.was_aboard),
        first_listed: none,
      }
  }

  claim if are_named_apart(old @items) { are_named_apart(@items) }
  claim if (old self).has_corrections_apart() { @has_corrections_apart() }

  id = @next_id
  name = @free_name(listing.name, id)
  @items.push(Item {
    id,
    name,
    weight: listing.weight,
    arm: listing.arm,
    history: History(listing.was_aboard),
  })

  @next_id += 1
  id
}

// An item's entries follow from whether it was aboard, so that can't change while it has any.
pub fn Equipment.relist(edit self, id: Int, listing: Listing) {
  claim @items.size == old @items.size
  claim every i, before in old @items {
    after = @items[i]
    if succeeds and before.id == id {
      after == Item {
        ..before,
        name: unicode.trim(listing.name),
        weight: listing.weight,
        arm: listing.arm,
        history: after.history,
        first_listed: after.first_listed,
      }
        and after.history.was_aboard == listing.was_aboard
        and after.history.entries == before.history.entries
    } else {
      after == before
    }
  }

  // No edit can cover its own tracks, or an earlier one's.
  claim every i, before in old @items { @items[i].first_figures() == before.first_figures() }
  claim if are_named_apart(old @items) { are_named_apart(@items) }
  claim if (old self).has_corrections_apart() { @has_corrections_apart() }

  name = @free_name(listing.name, id)
  edit item = @items[@position_of(id)]
  if listing.was_aboard != item.history.was_aboard {
    if not item.history.entries.is_empty() { fail Refusal.has_entries }
    item.history = History(listing.was_aboard)
  }

  first = item.first_figures()
  (item.name, item.weight, item.arm) = (name, listing.weight, listing.arm)
  item.first_listed = if item.figures() == first { none } else { first }
}

pub fn Equipment.delete(edit self, id: Int) {
  claim every item in old @items { @items.has(item) == (item.id != id) }
  claim every item in @items { (old @items).has(item) }

  // The ids stay in order because every two are, and not only neighbors.
  prove every later in 0..@items.size {
    every earlier in 0..later { @items[earlier].id < @items[later].id }
  }

  @items.retain(item => item.id != id)
}

pub fn Equipment.inspect(edit self, id: Int, sighting: Sighting) {
  // An inspection adjusts no weight, arm or entry to make the figures agree.
  claim @items.size == old @items.size
  claim every i, before in old @items {
    @items[i] == if before.id == id { Item { ..before, sighting } } else { before }
  }

  @items[@position_of(id)].sighting = sighting
}

pub fn Equipment.annotate(edit self, id: Int, note: Str) {
  claim @items.size == old @items.size
  claim every i, before in old @items {
    @items[i] == if before.id == id { Item { ..before, note } } else { before }
  }

  @items[@position_of(id)].note = note
}

// An item can be gone because another tab has deleted it.
fn Equipment.position_of(self, id: Int) -> Size {
  @items.find_where(item => item.id == id) else fail Refusal.gone
}

fn Equipment.free_name(self, typed: Str, own_id: Int) -> Text {
  name = unicode.trim(typed)
  if is_no_name(name) { fail Refusal.unnamed }
  if @named(name) is some(other) and other.id != own_id { fail Refusal.name_taken(name) }
  if has_name(@corrections, name) { fail Refusal.name_of_correction(name) }
  name
}
