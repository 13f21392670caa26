import ./item { Figures }
import ./load { Load }

const radio = Listing { name: "Radio", weight: 5, arm: 20, was_aboard: true }
const removal = Entry { date: Date { year: 2020, month: 1, day: 1 }, change: :removed }

test "an item needs a name of its own" {
  var list = Equipment()
  id = list.add(radio)
  expect list.add(Listing { ..radio, name: " RADIO " }) fails :name_taken("RADIO")
  expect list.add(Listing { ..radio, name: "  " }) fails :unnamed

  list.relist(id, Listing { ..radio, name: "radio", weight: 6 })
  expect list.items.map(item => (item.name, item.weight, item.arm)) == [("radio", 6, 20)]
}

test "an item keeps its first figures through every edit, until it's deleted and listed afresh" {
  var list = Equipment()
  id = list.add(radio)
  listed = copy list
  for edited in [
    Listing { ..radio, weight: 6 },
    Listing { ..radio, arm: 21 },
    Listing { name: "Oxygen", weight: 14, arm: 95, was_aboard: false },
  ] {
    list.relist(id, edited)
    expect list.items[0].first_figures() == Figures { weight: 5, arm: 20 }
  }

  list.relist(id, radio)
  expect list == listed

  list.delete(id)
  list.add(Listing { ..radio, weight: 6 })
  expect list.items[0].first_figures() == Figures { weight: 6, arm: 20 }
}

test "a deleted item's id isn't given to another" {
  var list = Equipment()
  id = list.add(radio)
  list.delete(id)
  expect list.add(radio) != id
  expect list.inspect(id, :present) fails :gone
}

test "an item that was removed can't be relisted as never having been aboard" {
  var list = Equipment()
  id = list.add(radio)
  list.record(id, removal)
  expect list.relist(id, Listing { ..radio, was_aboard: false }) fails :has_entries

  list.delete_latest_entry(id)
  list.relist(id, Listing { ..radio, was_aboard: false })
  expect not list.items[0].history.is_aboard()
}

test "a new name can be installed if it has figures, and can't be removed even then" {
  var list = Equipment()
  (figures, installation) =
    (Figures { weight: 5, arm: 20 }, Entry { ..removal, change: :installed })
  expect list.log("Radio", figures, removal) fails :unlisted
  expect list.log("Radio", none, installation) fails :no_figures
  expect list.log(" ", none, installation) fails :unnamed
  expect list.items.is_empty()

  list.log("Radio", figures, installation)
  list.log("RADIO", Figures { weight: 9, arm: 9 }, removal)
  expect list.items.map(item => (item.figures(), item.history.entries))
    == [(figures, [installation, removal])]
}

test "a finding stops being a discrepancy once its entry turns up" {
  var list = Equipment()
  id = list.add(radio)
  list.inspect(id, :absent)
  expect list.items[0].is_confirmed()
  expect list.items[0].unlogged_change() == Load { weight: -5, moment: -100 }

  list.record(id, removal)
  expect list.items[0].is_ruled_out() and not list.items[0].is_confirmed()
}

// A list as a job's file has it. Each item has been removed once.
fn saved_list(first: Str, second: Str, second_id: Int = 2, next_id: Int = 3) -> Text {
  history = `{"was_aboard":true,"entries":[{"date":"2020-01-01","change":"removed"}]}`
  item = `{"id":ID,"name":"NAME","weight":20.00,"arm":80.00,"history":` + history + "}"
  items = [(1, first), (second_id, second)].map(
    ((id, name)) => item.replace("ID", "{id}").replace("NAME", name)
  )
  "\{\"items\":[{items.join(",")}],\"next_id\":{next_id}\}"
}

test "a name is the same in any case, spacing or way of typing an accent" {
  again = each("CAFÉ SEAT", " Café seat ", "Café  seat", "Café\u{a0}seat", "Cafe\u{301} seat")
  var list = Equipment()
  id = list.add(Listing { ..radio, name: "Café seat" })
  expect list.named(again)?.id == id
  expect list.add(Listing { ..radio, name: again }) fails :name_taken(_)

  other = list.add(radio)
  expect list.relist(other, Listing { ..radio, name: again }) fails :name_taken(_)
  expect json.decode<Equipment>(saved_list("Café seat", again)).repeated_name() == again
}

test "names that differ by a number or a word are different" {
  (first, second) = each(("Seat 1", "Seat 2"), ("Seat", "Seat belt"), ("Com 1 2", "Com 12"))
  expect json.decode<Equipment>(saved_list(first, second)).repeated_name() is none
}

// What a reader sees in a name, and the ways in which keyboards and documents write each.
table Glyph  | spellings: List<Text> {
  letter     | ["s", "S"]
  accented   | ["é", "É", "e\u{301}"]
  digit      | ["1"]
  slash      | ["/"]
  apostrophe | ["'", "’", "‘", "\u{2032}"]
  inches     | ["\"", "”", "“", "\u{2033}"]
  dash       | ["-", "\u{2010}", "\u{2011}", "–", "—", "−"]
}

const invisible: List<Text> = ["", "\u{200b}", "\u{ad}", "\u{feff}", "\u{200e}"]
const spaces: List<Text> = ["", " ", "  ", "\u{a0}", "\t"]

// Each glyph has a number that picks how it's written in one spelling, and another for a second.
type DrawnName = List<(Glyph, u8, u8)> where 1 <= it.size <= 6

fn spell(glyphs: [(Glyph, u8)]) -> Text {
  var name = ""
  for i, (glyph, pick) in glyphs {
    // A space between two digits makes two numbers of them.
    is_in_number = glyph == :digit and i > 0 and glyphs[i - 1].0 == :digit
    if not is_in_number { name += spaces[pick % 5] }
    name += invisible[pick / 5 % 5] + glyph.spellings[Int(pick) / 25 % glyph.spellings.size]
  }

  name
}

test "a name is taken exactly when a listed one reads the same" (
  drawn: DrawnName,
  other: DrawnName,
) {
  var list = Equipment()
  id = list.add(Listing { ..radio, name: spell(drawn.map(it => (it.0, it.1))) })

  again = spell(drawn.map(it => (it.0, it.2)))
  expect list.named(again)?.id == id
  expect list.add(Listing { ..radio, name: again }) fails :name_taken(_)

  if other.map(it => it.0) != drawn.map(it => it.0) {
    expect list.add(Listing { ..radio, name: spell(other.map(it => (it.0, it.1))) }) != id
  }
}

const tow_bar = Correction { name: "Tow bar", weight: 4, arm: 110, direction: :deducted }

test "a correction and an item can't read the same, whichever comes first" (drawn: DrawnName) {
  (name, again) = (spell(drawn.map(it => (it.0, it.1))), spell(drawn.map(it => (it.0, it.2))))
  var list = Equipment()
  id = list.add(radio)
  list.add_correction(tow_bar)

  if each(true, false) {
    list.add(Listing { ..radio, name })
    expect list.add_correction(Correction { ..tow_bar, name: again }) fails :name_of_item(_)
    expect list.edit_correction(tow_bar, Correction { ..tow_bar, name: again }) fails :name_of_item(
      _
    )
  } else {
    list.add_correction(Correction { ..tow_bar, name })
    installation = Entry { ..removal, change: :installed }
    expect list.add_correction(Correction { ..tow_bar, name: again }) fails :name_of_correction(_)
    expect list.edit_correction(tow_bar, Correction {
      ..tow_bar,
      name: again,
    }) fails :name_of_correction(_)

    expect list.add(Listing { ..radio, name: again }) fails :name_of_correction(_)
    expect list.relist(id, Listing { ..radio, name: again }) fails :name_of_correction(_)
    expect list.log(again, Figures { weight: 5, arm: 20 }, installation) fails :name_of_correction(
      _
    )
  }

  expect list.repeated_correction() is none
}

test "a correction keeps its place when it's edited, and frees its name when it's deleted" {
  oil = Correction { name: "Oil", weight: 15, arm: -20, direction: :added }
  respelled = Correction { ..tow_bar, name: "TOWBAR", weight: 5 }
  var list = Equipment()
  list.add_correction(Correction { ..tow_bar, name: " Tow bar " })
  list.add_correction(oil)
  expect list.add_correction(Correction { ..oil, name: " " }) fails :unnamed_correction

  list.edit_correction(tow_bar, respelled)
  expect list.corrections == [respelled, oil]
  expect list.edit_correction(tow_bar, tow_bar) fails :changed
  expect list.delete_correction(tow_bar) fails :changed

  list.delete_correction(respelled)
  list.add(Listing { ..radio, name: "Tow bar" })
  expect list.corrections == [oil]
}

test "a saved list is read though a correction's name is repeated, and can be mended" {
  var honest = Equipment()
  honest.add(radio)
  honest.add_correction(tow_bar)
  honest.add_correction(Correction { ..tow_bar, name: "Chocks" })

  repeated = each("RADIO", "towbar")
  var list = json.decode<Equipment>(json.encode(honest).replace("Chocks", repeated))
  expect list.repeated_correction() == repeated
  list.edit_correction(
    Correction { ..tow_bar, name: repeated },
    Correction { ..tow_bar, name: "Chocks" },
  )
  expect list == honest
}

test "a name that can't be seen is no name" {
  var list = Equipment()
  expect list.add(Listing { ..radio, name: each(invisible) + each(spaces) }) fails :unnamed
}

test "a saved list whose ids could be mixed up isn't read" {
  expect json.try_decode<Equipment>(saved_list("Seat", "Radio", second_id: 1)) is none
  expect json.try_decode<Equipment>(saved_list("Seat", "Radio", next_id: 2)) is none
}

test "a saved weight is never rounded, or let past its limits" {
  weight = each("20.004", "-20.00", "100000.01")
  expect json.try_decode<Equipment>(saved_list("Seat", "Radio").replace("20.00", weight)) is none
}
