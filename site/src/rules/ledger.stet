// The account of how the aircraft got from its last weighing to today's.
import time { Date }
import ./equipment { are_named_apart }
import ./history { Change }
import ./item { Figures, Item }
import ./load { Arm, Figure, Load, Product }

// One item going in or coming out. Only those that are in the logbook have a date.
pub data Line {
  name: Text,
  change: Change,
  arm: Arm,
  load: Load,
  date: Date?,
  note: Text,
  // The item's first figures, if they aren't the ones above.
  changed_from: Figures?,
}

pub type Ledger {
  pub readonly last: Load,
  pub readonly recorded: List<Line>,
  pub readonly confirmed: List<Line>,
  pub readonly unexplained: Load,
  // Today's weighing, with any fuel and corrections applied.
  pub readonly weighed: Load,
}
  // The lines add up to today's weighing, to the last decimal place.
  claim @weighed.weight
    == @last.weight + @recorded.sum(weight_of) + @confirmed.sum(weight_of) + @unexplained.weight
  claim @weighed.moment
    == @last.moment + @recorded.sum(moment_of) + @confirmed.sum(moment_of) + @unexplained.moment

fn weight_of(line: Line) -> Figure { line.load.weight }

fn moment_of(line: Line) -> Product { line.load.moment }

pub fn total(lines: [Line]) -> Load {
  Load { weight: lines.sum(weight_of), moment: lines.sum(moment_of) }
}

pub fn Ledger.new(last: Load, items: [Item], weighed: Load) -> Ledger {
  // Nothing is absorbed. The weighings stand as given.
  claim result.last == last and result.weighed == weighed

  // Each line has its item's own figures, and none is dropped, doubled or put under the wrong
  // heading.
  claim result.accounts_for(items)

  // Each item counts once at most, however often it went in and out.
  claim result.unexplained.weight.units
    == weighed.weight.units - last.weight.units - items.sum(net_weight)
  claim result.unexplained.moment.units
    == weighed.moment.units - last.moment.units - items.sum(net_moment)

  var recorded = List<Line>(), confirmed = List<Line>()
  for done, item in items {
    invariant (recorded.sum(weight_of) + confirmed.sum(weight_of)).units
      == items[..done].sum(net_weight)
    invariant (recorded.sum(moment_of) + confirmed.sum(moment_of)).units
      == items[..done].sum(net_moment)
    invariant recorded == items[..done].flat_map(logged)
    invariant confirmed == items[..done].flat_map(found)

    recorded.append(recorded_lines(item))
    if item.is_confirmed() { confirmed.push(missing_line(item)) }
  }

  prove if are_named_apart(items) {
    every item in items {
      lines_of(item.name, recorded) == logged(item) and is_by_date(logged(item))
    }
  } by {
    prove every i in 0..items.size {
      lines_of(items[i].name, recorded) == logged(items[i]) and is_by_date(logged(items[i]))
    } by {
      has_its_own_lines(items, items[i].name, i)
      is_logged_by_date(items[i])
    }
  }

  recorded = in_date_order(recorded)
  unexplained = weighed.minus(last).minus(total(recorded)).minus(total(confirmed))
  Ledger { last, recorded, confirmed, unexplained, weighed }
}

// The recorded lines are the logbook's entries, each once, and the confirmed ones are the findings.
// The entries are in date order, and each item's are in the order in which they happened.
pub spec fn Ledger.accounts_for(self, items: [Item]) -> Bool {
  is_permutation(@recorded, items.flat_map(logged))
    and @confirmed == items.flat_map(found)
    and is_by_date(@recorded)
    and if are_named_apart(items) {
      every item in items { lines_of(item.name, @recorded) == logged(item) }
    }
}

// What the aircraft should weigh, going by its records alone.
pub fn Ledger.on_paper(self) -> Load {
  claim result.weight == @weighed.weight - @confirmed.sum(weight_of) - @unexplained.weight
  claim result.moment == @weighed.moment - @confirmed.sum(moment_of) - @unexplained.moment

  @last.plus(total(@recorded))
}

// How many of the items that have a line no longer have their first figures.
pub fn count_changed(items: [Item]) -> Size {
  claim result == items.count(item => {
    replaced(item) is not none and logged(item).size + found(item).size > 0
  })

  items.count(
    item => item.is_changed() and (not item.history.entries.is_empty() or item.is_confirmed())
  )
}

// The entry that the logbook lacks, if it's wrong about this item.
pub fn missing_line(item: Item) -> Line {
  line_for(item, if item.history.is_aboard() { :removed } else { :installed }, none, item.note)
}

fn recorded_lines(item: Item) -> List<Line> {
  spec history = item.history
  claim result == logged(item)
  claim adds_up(result, item, history.is_aboard())

  var lines = List<Line>()
  for done, entry in item.history.entries {
    invariant adds_up(
      lines,
      item,
      if done == 0 { history.was_aboard } else { history.entries[done - 1].change == :installed },
    )

    lines.push(line_for(item, entry.change, entry.date, entry.reference))
  }

  lines
}

// One day's lines stay in order, since an item can come out, go back and come out again in a day.
// A stable sort would do the same, but the prover can't follow one item's lines through it.
fn in_date_order(lines: [Line]) -> List<Line> {
  claim is_permutation(result, lines) and is_by_date(result)
  claim every name: Text {
    if is_by_date(lines_of(name, lines)) { lines_of(name, result) == lines_of(name, lines) }
  }

  var ordered = List<Line>()
  for done, line in lines {
    invariant is_permutation(ordered, lines[..done]) and is_by_date(ordered)
    invariant every name: Text {
      if is_by_date(lines_of(name, lines[..done])) {
        lines_of(name, ordered) == lines_of(name, lines[..done])
      }
    }

    at = ordered.partition_point(other => day_of(other) <= day_of(line))
    prove if is_by_date(lines_of(line.name, lines[..done + 1])) {
      every later in ordered[at..] { later.name != line.name }
    }

    prove ordered == ordered[..at] + ordered[at..]
    ordered.insert(at, line)
  }

  ordered
}

fn day_of(line: Line) -> Int { line.date?.day_number() else 0 }

spec fn is_by_date(lines: [Line]) -> Bool {
  every later in 0..lines.size {
    every earlier in 0..later { day_of(lines[earlier]) <= day_of(lines[later]) }
  }
}

pub spec fn lines_of(name: Text, lines: [Line]) -> [Line] {
  lines.filter(line => line.name == name)
}

fn line_for(item: Item, change: Change, date: Date?, note: Str) -> Line {
  Line {
    name: item.name,
    change,
    arm: item.arm,
    load: item.effect(change == :installed),
    date,
    note,
    changed_from: if item.is_changed() { item.first_figures() } else { none },
  }
}

// An item's entries in the logbook, oldest first.
pub spec fn logged(item: Item) -> [Line] {
  item.history.entries.map(entry => listed_line(item, entry.change, entry.date, entry.reference))
}

// What an inspection has found that the logbook doesn't have.
pub spec fn found(item: Item) -> [Line] {
  match (item.sighting, item.history.is_aboard()) {
    (:present, false) => [listed_line(item, :installed, none, item.note)]
    (:absent, true) => [listed_line(item, :removed, none, item.note)]
    else => []
  }
}

spec fn listed_line(item: Item, change: Change, date: Date?, note: Text) -> Line {
  weight = if change == :installed { item.weight.units } else { -item.weight.units }
  load = Load { weight: Figure.units(weight), moment: Product.units(weight * item.arm.units) }
  Line { name: item.name, change, arm: item.arm, load, date, note, changed_from: replaced(item) }
}

// The figures that an item was first listed with, if either differs from the present one.
spec fn replaced(item: Item) -> Figures? {
  first = try item.first_listed
  if first.weight != item.weight or first.arm != item.arm { first } else { none }
}

spec fn adds_up(lines: [Line], item: Item, is_aboard: Bool) -> Bool {
  lines.sum(weight_of).units == gain(item.history.was_aboard, is_aboard, item.weight.units)
    and lines.sum(moment_of).units
      == gain(item.history.was_aboard, is_aboard, item.weight.units * item.arm.units)
}

// What an item has added since the last weighing. What was seen outranks what was written.
spec fn net(item: Item, amount: Int) -> Int {
  is_aboard = match item.sighting {
    :present => true
    :absent => false
    :unchecked => item.history.is_aboard()
  }

  gain(item.history.was_aboard, is_aboard, amount)
}

spec fn gain(was_aboard: Bool, is_aboard: Bool, amount: Int) -> Int {
  (if is_aboard { amount } else { 0 }) - (if was_aboard { amount } else { 0 })
}

spec fn net_weight(item: Item) -> Int { net(item, item.weight.units) }

spec fn net_moment(item: Item) -> Int { net(item, item.weight.units * item.arm.units) }

// Reading down the logbook's lines and then the findings, no name is removed twice without being
// reinstalled in between, or installed twice without being removed.
pub proof fn shows_no_change_twice(ledger: Ledger, items: [Item], at: Size) {
  require ledger.accounts_for(items) and are_named_apart(items) and at < items.size

  spec lines = lines_of(items[at].name, ledger.recorded + ledger.confirmed)

  claim every i in 1..lines.size { lines[i].change != lines[i - 1].change }

  has_its_own_lines(items, items[at].name, at)
  prove lines == logged(items[at]) + found(items[at])
}

// Confirming an item adds the line that its suggestion showed, and takes just what the search
// allowed for it out of what's unexplained. Ruling it out changes nothing.
pub proof fn an_inspection_does_as_it_says(item: Item) {
  require item.sighting == :unchecked

  spec confirmed = Item { ..item, sighting: item.contrary_sighting() }
  spec ruled_out = Item { ..item, sighting: item.expected_sighting() }

  claim found(confirmed) == [missing_line(item)]
    and missing_line(item).load == item.unlogged_change()
  claim net_weight(confirmed) == net_weight(item) + item.unlogged_change().weight.units
  claim net_moment(confirmed) == net_moment(item) + item.unlogged_change().moment.units
  claim found(ruled_out) == []
  claim net_weight(ruled_out) == net_weight(item) and net_moment(ruled_out) == net_moment(item)
}

// A reviewer can read an item's first figures off any of its lines: they're either the line's own,
// or noted beside them.
pub proof fn hides_no_edit(item: Item) {
  spec first = item.first_figures()

  claim every line in logged(item) + found(item) {
    is_as_first_listed = line.load.weight.abs() == first.weight and line.arm == first.arm
    line.changed_from == if is_as_first_listed { none } else { some(first) }
  }
}

// Only the item at `at`, if the list reaches that far, has lines under this name.
proof fn has_its_own_lines(items: [Item], name: Text, at: Size) {
  require every i in 0..items.size { (items[i].name == name) == (i == at) }
  claim lines_of(name, items.flat_map(logged))
    == if at < items.size { logged(items[at]) } else { [] }
  claim lines_of(name, items.flat_map(found)) == if at < items.size { found(items[at]) } else { [] }

  if items.last() is some(last) {
    spec rest = items[..items.size - 1]
    has_its_own_lines(rest, name, at)
    prove lines_of(name, logged(last)) == if last.name == name { logged(last) } else { [] }
  }
}

proof fn is_logged_by_date(item: Item) {
  claim is_by_date(logged(item))

  spec entries = item.history.entries
  prove every i in 1..entries.size {
    entries[i - 1].date.day_number() <= entries[i].date.day_number()
  } by {
    time.epoch_day_is_monotonic(entries[i].date, entries[i - 1].date)
  }
}
