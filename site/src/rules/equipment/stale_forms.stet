// A form may only be saved over the very thing that it showed. Since it was opened, another tab may
// have changed or deleted that, or opened a job in which some other item has its id.
part of equipment

pub fn Equipment.id_if_unchanged(self, shown: Item) -> Int {
  claim succeeds == @items.has(shown)
  claim if succeeds { result == shown.id }

  if not @items.has(shown) { fail Refusal.changed }
  shown.id
}

fn Equipment.place_if_unchanged(self, shown: Correction) -> Size {
  @corrections.find(shown) else fail Refusal.changed
}

// A new entry may only be saved against the item that its form showed for the name, or against none
// if it showed none.
pub fn Equipment.check_choice(self, name: Str, chosen: Item?) {
  if @named(name) != chosen { fail Refusal.changed_since_chosen }
}
