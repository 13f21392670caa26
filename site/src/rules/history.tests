fn day(number: Int) -> Date { Date.of(2020, 1, number) else panic("that's not in January") }

fn entry(number: Int, change: Change) -> Entry { Entry { date: day(number), change } }

test "an item can be removed again only after it has been reinstalled" {
  var history = History(true)
  history.add(entry(1, :removed))
  expect history.add(entry(2, :removed)) fails :not_aboard(some(_))
  history.add(entry(3, :installed))
  history.add(entry(3, :removed))
  expect history.entries.size == 3 and not history.is_aboard()
}

test "the first entry has to follow from the last weighing" {
  var absent = History(false), aboard = History(true)
  expect absent.add(entry(1, :removed)) fails :not_aboard(none)
  expect aboard.add(entry(1, :installed)) fails :already_aboard(none)
}

test "a second removal can't be slipped in by backdating it" {
  var history = History(true)
  history.add(entry(10, :removed))
  history.add(entry(20, :installed))
  expect history.add(entry(15, :removed)) fails :precedes(_)
}

test "a reinstallation can't be redated out from between two removals" {
  var history = History(true)
  for made in [entry(10, :removed), entry(20, :installed), entry(30, :removed)] {
    history.add(made)
  }

  expect history.amend(1, day(9), "") fails :precedes(_)
  expect history.amend(1, day(31), "") fails :follows(_)
  history.amend(1, day(30), "WO 7")
  expect history.entries[1] == Entry { date: day(30), change: :installed, reference: "WO 7" }
}

test "a saved history with two removals in a row isn't read" {
  removal = `{"date":"2020-01-01","change":"removed"}`
  expect json.try_decode<History>("\{\"was_aboard\":true,\"entries\":[{removal}]}") is not none
  expect json.try_decode<History>("\{\"was_aboard\":true,\"entries\":[{removal},{removal}]}")
    is none
}
