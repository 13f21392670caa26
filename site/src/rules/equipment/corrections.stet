// The corrections to today's weighing, and the rule that keeps their names apart.
part of equipment

// No correction shares its name with another, or with an item. As with `are_named_apart`, a
// file may break this.
pub spec fn Equipment.has_corrections_apart(self) -> Bool {
  @corrections.all_distinct(kept => name_key(kept.name)) and every kept in @corrections {
    every item in @items { name_key(item.name) != name_key(kept.name) }
  }
}

pub fn Equipment.repeated_correction(self) -> Text? {
  claim (result is none) == @has_corrections_apart()

  for done, kept in @corrections {
    if @named(kept.name) is not none or has_name(@corrections[..done], kept.name) {
      return kept.name
    }
  }

  none
}

pub fn Equipment.add_correction(edit self, typed: Correction) {
  claim @items == old @items
  claim @corrections == old @corrections + if succeeds { [trimmed(typed)] } else { [] }
  claim if (old self).has_corrections_apart() { @has_corrections_apart() }

  @check_correction_name(typed.name, own_place: none)
  @corrections.push(trimmed(typed))
}

// `shown` is the correction as it was when its form was opened. It keeps its place in the order.
pub fn Equipment.edit_correction(edit self, shown: Correction, typed: Correction) {
  claim @items == old @items and @corrections.size == old @corrections.size
  claim every i, before in old @corrections {
    @corrections[i]
      == if succeeds and (old @corrections).find(shown) == i { trimmed(typed) } else { before }
  }

  claim if (old self).has_corrections_apart() { @has_corrections_apart() }

  place = @place_if_unchanged(shown)
  @check_correction_name(typed.name, own_place: place)
  @corrections[place] = trimmed(typed)
}

pub fn Equipment.delete_correction(edit self, shown: Correction) {
  spec before = old @corrections

  claim @items == old @items
  claim @corrections
    == if before.find(shown) is some(i) { before[..i] + before[i + 1..] } else { before }
  claim if (old self).has_corrections_apart() { @has_corrections_apart() }

  _ = @corrections.remove(@place_if_unchanged(shown))
}

fn trimmed(typed: Correction) -> Correction {
  Correction { ..typed, name: unicode.trim(typed.name) }
}

fn Equipment.check_correction_name(self, typed: Str, own_place: Size?) {
  name = unicode.trim(typed)
  if is_no_name(name) { fail Refusal.unnamed_correction }
  if @named(name) is not none { fail Refusal.name_of_item(name) }
  for place, other in @corrections {
    if place != own_place and name_key(other.name) == name_key(name) {
      fail Refusal.name_of_correction(name)
    }
  }
}

fn has_name(corrections: [Correction], name: Str) -> Bool {
  wanted = name_key(name)
  corrections.any(kept => name_key(kept.name) == wanted)
}
