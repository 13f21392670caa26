import ./history { History }
import ./item { Sighting }
import ./load { Arm, Product, Weight }
import ./scales { Scales }

const hangar = Margin { scales: Scales { single_arm: 200, main_arm: 3, tolerance: 1 } }

fn listed(name: Str, weight: Weight, arm: Arm, is_aboard: Bool) -> Item {
  Item { id: 0, name, weight, arm, history: History(is_aboard) }
}

fn names(found: Suggestions) -> List<Text> {
  found.best.map(offered => offered.items.map(item => item.name).join(" + "))
}

test "a move is found, though it weighs nothing" {
  items = [listed("Aft battery", 20, 110, false), listed("Front battery", 20, -15, true)]
  found = suggest(items, Load { moment: 2500 }, hangar, 5)
  expect names(found) == ["Front battery + Aft battery"]
  expect found.lead is none
}

test "what's already aboard can't explain a gain, nor what's absent a loss" {
  items = [listed("Aboard", 20, 50, true), listed("Absent", 20, 50, false)]
  expect names(suggest(items, Load.at(20, 50), hangar, 5)) == ["Absent"]
  expect names(suggest(items, Load.at(-20, 50), hangar, 5)) == ["Aboard"]
}

test "ruling out the lead takes away every suggestion that it was in" {
  var items = [listed("A", 15, 50, false), listed("B", 5, 50, false), listed("C", 5.5, 50, false)]
  found = suggest(items, Load.at(20, 50), hangar, 5)
  expect names(found) == ["B + A", "C + A"]
  expect found.lead == some(Lead { item: items[0], mentions: 2 })

  items[0].sighting = :absent
  expect suggest(items, Load.at(20, 50), hangar, 5).total == 0
}

test "of two items that are in as many suggestions, the lead is the first on the card" {
  items = [
    listed("A", 15, 50, false),
    listed("B", 5, 50, false),
    listed("C", 15.5, 50, false),
    listed("D", 5.25, 50, false),
  ]
  found = suggest(items, Load.at(20, 50), hangar, 1)
  expect names(found) == ["B + A"] and found.total == 4
  expect found.lead == some(Lead { item: items[1], mentions: 2 })
}

type ScaleError = Int where -100 <= it <= 100

test "the true cause is offered, however the scales err within their tolerance" (
  errors: [ScaleError; 3],
  arm: i8,
) {
  cause = listed("Cause", 9, Figure(arm), false)
  noise = hangar.scales.load_of(Figure.units(errors[0]), Figure.units(errors[1] + errors[2]))
  expect names(suggest([cause], Load.at(cause.weight, cause.arm).plus(noise), hangar, 5))
    == ["Cause"]
}

// Coarse steps make ties common, and so errors that are exactly at the tolerance.
type Pounds = Int where 0 <= it <= 6
type Station = Int where -1 <= it <= 3
type Tolerance = Int where 0 <= it <= 2
type Drawn = List<(Pounds, Station, Bool, Sighting)> where it.size <= 8

// A tank has a station, and a tolerance in half pounds.
type HalfPounds = Int where 0 <= it <= 4
type Tank = (Station, HalfPounds)

// The worse of the single wheel's error and the mains' average, times twice the wheelbase.
fn model_error(weight: Int, moment: Int, axles: (Int, Int)) -> Int {
  max(2 * (moment - weight * axles.1).abs(), (moment - weight * axles.0).abs())
}

// What a subset leaves, in hundredths of a pound and of a pound-inch. It has a bit for each of the
// changes, which are a weight and a station.
fn model_leftover(changes: [(Int, Int)], subset: Int, gap: (Int, Int)) -> (Int, Int) {
  var weight = gap.0, moment = gap.1
  for i, (pounds, station) in changes {
    if (subset >> i) & 1 == 0 { continue }
    weight -= pounds
    moment -= pounds * station
  }

  (100 * weight, 100 * moment)
}

// Tries each hundredth of a pound of fuel more and less, outward from zero.
fn model_fuel(leftover: (Int, Int), axles: (Int, Int), tolerance: Int, tank: Tank) -> Int? {
  for size in 0..=tank.1 * 50 {
    for more in [size, -size] {
      error = model_error(leftover.0 - more, leftover.1 - more * tank.0, axles)
      if error <= 100 * tolerance * (axles.0 - axles.1).abs() { return more }
    }
  }

  none
}

test "the suggestions, their order, count and lead are those of trying every subset, on any gear" (
  drawn: Drawn,
  axles: (Station, Station),
  tolerance: Tolerance,
  fuel: Tank,
  causes: (Pounds, Station, Pounds, Station),
) {
  tank: Tank = each((fuel.0, 0), fuel)
  if axles.0 == axles.1 { return }
  items = List.filled_by(drawn.size, i => {
    (pounds, station, is_aboard, sighting) = drawn[i]
    Item { ..listed("Part {i}", Figure(pounds), Figure(station), is_aboard), id: i, sighting }
  })

  gap = (2 * causes.0 - causes.2, 2 * causes.0 * causes.1 - causes.2 * causes.3)
  changes = drawn.map(it => (if it.2 { -it.0 } else { Int(it.0) }, Int(it.1)))
  inspected = items.sum(item => if item.sighting == :unchecked { 0 } else { 1 << item.id })
  fitting = List.filled_by(1 << drawn.size, subset => Int(subset)).filter(subset => {
    subset & inspected == 0
      and subset.count_ones() <= 3
      and model_fuel(model_leftover(changes, subset, gap), axles, tolerance, tank) is not none
  })

  expected = fitting.filter(
    subset => subset != 0 and not fitting.any(part => part != subset and part & subset == part)
  )

  gear = Scales {
    single_arm: Figure(axles.0),
    main_arm: Figure(axles.1),
    tolerance: Figure.units(tolerance * 50),
  }

  doubts = Margin {
    scales: gear,
    fuel_arm: Figure(tank.0),
    fuel_tolerance: Figure.units(tank.1 * 50),
  }

  found = suggest(items, Load { weight: Figure(gap.0), moment: Product(gap.1) }, doubts, 100)
  subsets = found.best.map(offered => offered.items.sum(item => 1 << item.id))
  expect subsets.sorted() == expected and found.total == expected.size

  var ranks = List<(Int, Int, Int)>()
  for i, subset in subsets {
    leftover = model_leftover(changes, subset, gap)
    more = model_fuel(leftover, axles, tolerance, tank) else panic("it's among those that fit")
    expect found.best[i].fuel_needed.units == more
    ranks.push((subset.count_ones(), more.abs(), model_error(leftover.0, leftover.1, axles)))
  }

  expect ranks == ranks.sorted()

  var lead: Lead? = none
  for item in found.best.first()?.items else [] {
    mentions = expected.count(subset => (subset >> item.id) & 1 == 1)
    if mentions > (lead?.mentions else 1) { lead = Lead { item, mentions } }
  }

  expect found.lead == lead
}
