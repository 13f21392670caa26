import ./history { Entry, History }
import ./load { Weight }

const last = Load.at(1000, 40)

fn listed(name: Str, weight: Weight, arm: Arm, was_aboard: Bool, years: [Int] = []) -> Item {
  var history = History(was_aboard)
  for year in years {
    date = Date.of(year, 1, 1) else panic("that's not a year")
    history.add(Entry { date, change: if history.is_aboard() { :removed } else { :installed } })
  }

  Item { id: 0, name, weight, arm, history }
}

test "the logbook's lines are in date order, and add up to the weight on paper" {
  items = [listed("Seat", 20, 80, true, [2001, 2003]), listed("Radio", 5, 15, false, [2002])]
  ledger = Ledger(last, items, Load.at(1012, 41))
  expect ledger.recorded.map(line => "{line.name} {line.load.weight}")
    == ["Seat -20.00", "Radio 5.00", "Seat 20.00"]
  expect ledger.on_paper() == Load { weight: 1005, moment: 40_075 }
  expect ledger.unexplained == Load { weight: 7, moment: 1417 }
}

test "an item that goes out, in and out on one day is shown in that order" {
  seat = listed("Seat", 20, 80, true, [2002, 2002, 2002])
  radio = listed("Radio", 5, 15, false, [2001, 2002, 2003])
  expect Ledger(last, [seat, radio], last).recorded.map(line => "{line.change.label} {line.name}")
    == [
      "Installed Radio", "Removed Seat", "Installed Seat", "Removed Seat", "Removed Radio",
      "Installed Radio",
    ]
}

test "a reinstallation that was found, and not logged, is kept apart from the logged removal" {
  seat = Item { ..listed("Seat", 20, 80, true, [2001]), sighting: :present }
  ledger = Ledger(last, [seat], last)
  expect ledger.recorded.map(line => (line.change, line.date?.year)) == [(:removed, 2001)]
  expect ledger.confirmed.map(line => (line.change, line.date)) == [(:installed, none)]
  expect ledger.on_paper() == last.minus(Load.at(20, 80)) and ledger.unexplained == Load {}
}

test "a confirmed item keeps its listed weight, and the last hundredth stays unexplained" {
  found = Item { ..listed("Oxygen", 12, 100, false), sighting: :present }
  ledger = Ledger(last, [found], last.plus(Load.at(12.01, 100)))
  expect ledger.confirmed.map(line => line.load) == [Load.at(12, 100)]
  expect ledger.unexplained == Load.at(0.01, 100)
}

test "a finding counts even if it widens the gap, and one that agrees with the records doesn't" {
  missing = Item { ..listed("Seat", 20, 80, true), sighting: :absent }
  in_place = Item { ..listed("Radio", 5, 15, true), sighting: :present }
  expect Ledger(last, [missing, in_place], last).unexplained == Load.at(20, 80)
}

test "with no equipment, the whole difference is unexplained" {
  expect Ledger(last, [], Load.at(990, 40)).unexplained == Load.at(-10, 40)
}
