import ./load { Load }

const radio = Listing { name: "Radio", weight: 5, arm: 20, was_aboard: true }
const removal = Entry { date: Date { year: 2020, month: 1, day: 1 }, change: :removed }

test "an item needs a name of its own" {
  var list = Equipment()
  id = list.add(radio)
  expect list.add(Listing { ..radio, name: " RADIO " }) fails :name_taken("RADIO")
  expect list.add(Listing { ..radio, name: "  " }) fails :unnamed

  list.relist(id, Listing { ..radio, name: "radio", weight: 6 })
  expect list.items.map(item => (item.name, item.load())) == [("radio", Load.at(6, 20))]
}

test "a deleted item's id isn't given to another" {
  var list = Equipment()
  id = list.add(radio)
  list.delete(id)
  expect list.add(radio) != id
  expect list.inspect(id, :present) fails :gone
}

test "an item that was removed can't be relisted as never having been aboard" {
  var list = Equipment()
  id = list.add(radio)
  list.record(id, removal)
  expect list.relist(id, Listing { ..radio, was_aboard: false }) fails :has_entries

  list.delete_latest_entry(id)
  list.relist(id, Listing { ..radio, was_aboard: false })
  expect not list.items[0].history.is_aboard()
}

test "a finding stops being a discrepancy once its entry turns up" {
  var list = Equipment()
  id = list.add(radio)
  list.inspect(id, :absent)
  expect list.items[0].is_confirmed()
  expect list.items[0].correction() == Load { weight: -5, moment: -100 }

  list.record(id, removal)
  expect list.items[0].is_ruled_out() and not list.items[0].is_confirmed()
}
