// Changes to the logbook, whose entries are kept with their items.
part of equipment

pub fn Equipment.record(edit self, id: Int, entry: Entry) {
  claim changes_only_entries(old @items, @items, id)
  claim every i, before in old @items {
    @items[i].history.entries
      == before.history.entries + if succeeds and before.id == id { [entry] } else { [] }
  }

  @items[@position_of(id)].history.add(entry)
}

// Records an entry under a name that was typed. Installing a new name lists it, with `figures`.
pub fn Equipment.log(edit self, name: Str, figures: Figures?, entry: Entry) {
  spec listed = (old self).named(name)

  // A removal lists nothing, so a misspelling can't take a part out a second time.
  claim if listed is none and entry.change == :removed { fails and identical(self, old self) }
  claim if listed is some(item) {
    changes_only_entries(old @items, @items, item.id)
  } else {
    @items.size >= old @items.size and @items[..old @items.size] == old @items
  }

  claim if are_named_apart(old @items) { are_named_apart(@items) }
  claim if (old self).has_corrections_apart() { @has_corrections_apart() }

  if @named(name)?.id is some(id) { return @record(id, entry) }
  if is_no_name(name) { fail Refusal.unnamed }
  if entry.change == :removed { fail Refusal.unlisted }

  given = figures else fail Refusal.no_figures
  id = @add(Listing { name, weight: given.weight, arm: given.arm, was_aboard: false })
  @record(id, entry)
}

pub fn Equipment.amend(edit self, id: Int, index: Size, date: Date, reference: Str) {
  claim changes_only_entries(old @items, @items, id)
  claim every i, before in old @items {
    after = @items[i].history.entries
    after.size == before.history.entries.size and every at, entry in before.history.entries {
      is_amended = succeeds and before.id == id and at == index
      after[at] == if is_amended { Entry { ..entry, date, reference } } else { entry }
    }
  }

  edit item = @items[@position_of(id)]
  if index >= item.history.entries.size { fail Refusal.gone }
  item.history.amend(index, date, reference)
}

pub fn Equipment.delete_latest_entry(edit self, id: Int) {
  claim changes_only_entries(old @items, @items, id)
  claim every i, before in old @items {
    entries = before.history.entries
    if before.id == id {
      @items[i].history.entries == entries[..max(entries.size - 1, 0)]
    }
  }

  @items[@position_of(id)].history.delete_latest()
}

// A change to the logbook leaves every other item alone, and this one's weight, arm and inspection.
spec fn changes_only_entries(before: [Item], after: [Item], id: Int) -> Bool {
  after.size == before.size and every i, item in before {
    if item.id == id {
      after[i] == Item { ..item, history: after[i].history }
        and after[i].history.was_aboard == item.history.was_aboard
    } else {
      after[i] == item
    }
  }
}
