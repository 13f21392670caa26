// The equipment list: all that is aboard, has been, or might be. The corrections to today's
// weighing are kept with it, since no name may be in both.
import json { Json }
import time { Date }
import unicode
import ./correction { Correction }
import ./history { Entry, History }
import ./item { Figures, Item, Sighting }
import ./load { Arm, Weight }

pub type Equipment {
  pub readonly items: List<Item>,
  next_id: Int,
  pub readonly corrections: List<Correction> = [],
}
  claim every item in @items { item.id < @next_id }
  claim every i in 1..@items.size { @items[i - 1].id < @items[i].id }

pub Equipment is Json

// What the list says about an item, apart from its history.
pub data Listing { name: Text, weight: Weight, arm: Arm, was_aboard: Bool }

pub type Refusal =
  | unnamed
  | unnamed_correction
  | name_taken(Text)
  | name_of_item(Text)
  | name_of_correction(Text)
  | unlisted
  | no_figures
  | has_entries
  | gone
  | changed
  | changed_since_chosen

pub Refusal is Shown {
  // This isn't a LogLine, which would put quotes and escapes of its own on a name.
  fn text(self) -> Text {
    match self {
      :unnamed => "Give the item a name."
      :unnamed_correction => "Give the correction a name."
      :name_taken(name) =>
        "“{name}” is already listed. If this is another one, add its place or serial number."
      :name_of_item(name) =>
        "“{name}” is on the equipment list, and would count twice as a correction."
      :name_of_correction(name) =>
        "“{name}” is already a correction to today's weighing, and would count twice."
      :unlisted => "Only a listed item can be removed. Pick a listed item, or list it first."
      :no_figures => "Give the new item's weight and arm."
      :has_entries => "The item has logbook entries, so delete those first."
      :gone => "That's no longer in the records."
      :changed => "This has been changed in another tab. Cancel, and look at it again."
      :changed_since_chosen => "This item has been changed in another tab since you chose it. Choose it again, and check it."
    }
  }
}

pub fn Equipment.new() -> Equipment { Equipment { items: [], next_id: 1 } }

// A form may only be saved over the very item that it showed. Since it was opened, another tab may
// have changed that item, or opened a job in which some other item has its id.
pub fn Equipment.id_of(self, shown: Item) -> Int {
  claim succeeds == @items.has(shown)
  claim if succeeds { result == shown.id }

  if not @items.has(shown) { fail Refusal.changed }
  shown.id
}

// A new entry may only be saved against the item that its form showed for the name, or against none
// if it showed none.
pub fn Equipment.check_choice(self, name: Str, chosen: Item?) {
  if @named(name) != chosen { fail Refusal.changed_since_chosen }
}

// Names that read the same have one key, whatever keyboard or document they came from. A space
// counts only between two digits, where it makes two numbers of them.
fn name_key(name: Str) -> Text {
  var key = "", follows_digit = false, follows_space = false
  for c in unicode.name_key(name).chars {
    if unicode.is_default_ignorable(c) { continue }
    if not c.is_space() {
      if follows_digit and follows_space and c.is_digit() { key.push(' ') }
      key.push_char(plain_form(c))
      follows_digit = c.is_digit()
    }

    follows_space = c.is_space()
  }

  key
}

// Phones and word processors put curly quotes, primes and long dashes in place of these three.
fn plain_form(c: Char) -> Char {
  match c {
    '‘' | '’' | '\u{2032}' => '\''
    '“' | '”' | '\u{2033}' => '"'
    '\u{2010}'..='\u{2015}' | '−' => '-'
    else => c
  }
}

// If one part were listed twice, it could be removed once under each listing. This isn't a claim of
// Equipment's, since a job that has already been saved that way could then never be mended.
pub spec fn are_named_apart(items: [Item]) -> Bool {
  items.all_distinct(item => name_key(item.name))
}

// No correction shares its name with another, or with an item. Like the rule above, a file may
// break this one.
pub spec fn Equipment.has_corrections_apart(self) -> Bool {
  @corrections.all_distinct(kept => name_key(kept.name)) and every kept in @corrections {
    every item in @items { name_key(item.name) != name_key(kept.name) }
  }
}

pub fn Equipment.named(self, name: Str) -> Item? {
  wanted = name_key(name)
  @items.first_where(item => name_key(item.name) == wanted)
}

pub fn Equipment.repeated_name(self) -> Text? {
  claim (result is none) == are_named_apart(@items)

  var seen = Set<Text>()
  for done, item in @items {
    invariant every key in seen {
      any i in 0..done { key == name_key(@items[i].name) }
    }

    if not seen.add(name_key(item.name)) { return item.name }
  }

  none
}

pub fn Equipment.repeated_correction(self) -> Text? {
  claim (result is none) == @has_corrections_apart()

  for done, kept in @corrections {
    if @named(kept.name) is not none or has_name(@corrections[..done], kept.name) {
      return kept.name
    }
  }

  none
}

// Returns the new item's id.
pub fn Equipment.add(edit self, listing: Listing) -> ignorable Int {
  claim if fails {
    identical(self, old self)
  } else {
    @items.size == old @items.size + 1
      and @items[..@items.size - 1] == old @items
      and @items[@items.size - 1] == Item {
        id: result,
        name: unicode.trim(listing.name),
        weight: listing.weight,
        arm: listing.arm,
        history: History(listing.was_aboard),
        first_listed: none,
      }
  }

  claim if are_named_apart(old @items) { are_named_apart(@items) }
  claim if (old self).has_corrections_apart() { @has_corrections_apart() }

  id = @next_id
  name = @free_name(listing.name, id)
  @items.push(Item {
    id,
    name,
    weight: listing.weight,
    arm: listing.arm,
    history: History(listing.was_aboard),
  })

  @next_id += 1
  id
}

// An item's entries follow from whether it was aboard, so that can't change while it has any.
pub fn Equipment.relist(edit self, id: Int, listing: Listing) {
  claim @items.size == old @items.size
  claim every i, before in old @items {
    after = @items[i]
    if succeeds and before.id == id {
      after == Item {
        ..before,
        name: unicode.trim(listing.name),
        weight: listing.weight,
        arm: listing.arm,
        history: after.history,
        first_listed: after.first_listed,
      }
        and after.history.was_aboard == listing.was_aboard
        and after.history.entries == before.history.entries
    } else {
      after == before
    }
  }

  // No edit can cover its own tracks, or an earlier one's.
  claim every i, before in old @items { @items[i].first_figures() == before.first_figures() }
  claim if are_named_apart(old @items) { are_named_apart(@items) }
  claim if (old self).has_corrections_apart() { @has_corrections_apart() }

  name = @free_name(listing.name, id)
  edit item = @items[@position_of(id)]
  if listing.was_aboard != item.history.was_aboard {
    if not item.history.entries.is_empty() { fail Refusal.has_entries }
    item.history = History(listing.was_aboard)
  }

  first = item.first_figures()
  (item.name, item.weight, item.arm) = (name, listing.weight, listing.arm)
  item.first_listed = if item.figures() == first { none } else { first }
}

pub fn Equipment.delete(edit self, id: Int) {
  claim every item in old @items { @items.has(item) == (item.id != id) }
  claim every item in @items { (old @items).has(item) }

  // The ids stay in order because every two are, and not only neighbors.
  prove every later in 0..@items.size {
    every earlier in 0..later { @items[earlier].id < @items[later].id }
  }

  @items.retain(item => item.id != id)
}

pub fn Equipment.record(edit self, id: Int, entry: Entry) {
  claim changes_only_entries(old @items, @items, id)
  claim every i, before in old @items {
    @items[i].history.entries
      == before.history.entries + if succeeds and before.id == id { [entry] } else { [] }
  }

  @items[@position_of(id)].history.add(entry)
}

// Records an entry under a name that was typed. Installing a new name lists it, with `figures`.
pub fn Equipment.log(edit self, name: Str, figures: Figures?, entry: Entry) {
  spec listed = (old self).named(name)

  // A removal lists nothing, so a misspelling can't take a part out a second time.
  claim if listed is none and entry.change == :removed { fails and identical(self, old self) }
  claim if listed is some(item) {
    changes_only_entries(old @items, @items, item.id)
  } else {
    @items.size >= old @items.size and @items[..old @items.size] == old @items
  }

  claim if are_named_apart(old @items) { are_named_apart(@items) }
  claim if (old self).has_corrections_apart() { @has_corrections_apart() }

  if @named(name)?.id is some(id) { return @record(id, entry) }
  if name_key(name).is_empty() { fail Refusal.unnamed }
  if entry.change == :removed { fail Refusal.unlisted }

  given = figures else fail Refusal.no_figures
  id = @add(Listing { name, weight: given.weight, arm: given.arm, was_aboard: false })
  @record(id, entry)
}

pub fn Equipment.amend(edit self, id: Int, index: Size, date: Date, reference: Str) {
  claim changes_only_entries(old @items, @items, id)
  claim every i, before in old @items {
    after = @items[i].history.entries
    after.size == before.history.entries.size and every at, entry in before.history.entries {
      is_amended = succeeds and before.id == id and at == index
      after[at] == if is_amended { Entry { ..entry, date, reference } } else { entry }
    }
  }

  edit item = @items[@position_of(id)]
  if index >= item.history.entries.size { fail Refusal.gone }
  item.history.amend(index, date, reference)
}

pub fn Equipment.delete_latest_entry(edit self, id: Int) {
  claim changes_only_entries(old @items, @items, id)
  claim every i, before in old @items {
    entries = before.history.entries
    if before.id == id {
      @items[i].history.entries == entries[..max(entries.size - 1, 0)]
    }
  }

  @items[@position_of(id)].history.delete_latest()
}

// A change to the logbook leaves every other item alone, and this one's weight, arm and inspection.
spec fn changes_only_entries(before: [Item], after: [Item], id: Int) -> Bool {
  after.size == before.size and every i, item in before {
    if item.id == id {
      after[i] == Item { ..item, history: after[i].history }
        and after[i].history.was_aboard == item.history.was_aboard
    } else {
      after[i] == item
    }
  }
}

pub fn Equipment.inspect(edit self, id: Int, sighting: Sighting) {
  // An inspection adjusts no weight, arm or entry to make the figures agree.
  claim @items.size == old @items.size
  claim every i, before in old @items {
    @items[i] == if before.id == id { Item { ..before, sighting } } else { before }
  }

  @items[@position_of(id)].sighting = sighting
}

pub fn Equipment.annotate(edit self, id: Int, note: Str) {
  claim @items.size == old @items.size
  claim every i, before in old @items {
    @items[i] == if before.id == id { Item { ..before, note } } else { before }
  }

  @items[@position_of(id)].note = note
}

pub fn Equipment.add_correction(edit self, typed: Correction) {
  claim @items == old @items
  claim @corrections == old @corrections + if succeeds { [trimmed(typed)] } else { [] }
  claim if (old self).has_corrections_apart() { @has_corrections_apart() }

  @check_correction_name(typed.name, own_place: none)
  @corrections.push(trimmed(typed))
}

// `shown` is the correction as it was when its form was opened. It keeps its place in the order.
pub fn Equipment.edit_correction(edit self, shown: Correction, typed: Correction) {
  claim @items == old @items and @corrections.size == old @corrections.size
  claim every i, before in old @corrections {
    @corrections[i]
      == if succeeds and (old @corrections).find(shown) == i { trimmed(typed) } else { before }
  }

  claim if (old self).has_corrections_apart() { @has_corrections_apart() }

  place = @place_of(shown)
  @check_correction_name(typed.name, own_place: place)
  @corrections[place] = trimmed(typed)
}

pub fn Equipment.delete_correction(edit self, shown: Correction) {
  spec before = old @corrections

  claim @items == old @items
  claim @corrections
    == if before.find(shown) is some(i) { before[..i] + before[i + 1..] } else { before }
  claim if (old self).has_corrections_apart() { @has_corrections_apart() }

  _ = @corrections.remove(@place_of(shown))
}

fn trimmed(typed: Correction) -> Correction {
  Correction { ..typed, name: unicode.trim(typed.name) }
}

// Another tab may have changed or deleted the correction.
fn Equipment.place_of(self, shown: Correction) -> Size {
  @corrections.find(shown) else fail Refusal.changed
}

fn Equipment.check_correction_name(self, typed: Str, own_place: Size?) {
  name = unicode.trim(typed)
  if name_key(name).is_empty() { fail Refusal.unnamed_correction }
  if @named(name) is not none { fail Refusal.name_of_item(name) }
  for place, other in @corrections {
    if place != own_place and name_key(other.name) == name_key(name) {
      fail Refusal.name_of_correction(name)
    }
  }
}

fn has_name(corrections: [Correction], name: Str) -> Bool {
  wanted = name_key(name)
  corrections.any(kept => name_key(kept.name) == wanted)
}

// An item can be gone because another tab has deleted it.
fn Equipment.position_of(self, id: Int) -> Size {
  @items.find_where(item => item.id == id) else fail Refusal.gone
}

fn Equipment.free_name(self, typed: Str, own_id: Int) -> Text {
  name = unicode.trim(typed)
  if name_key(name).is_empty() { fail Refusal.unnamed }
  if @named(name) is some(other) and other.id != own_id { fail Refusal.name_taken(name) }
  if has_name(@corrections, name) { fail Refusal.name_of_correction(name) }
  name
}
