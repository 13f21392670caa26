// The account of how the aircraft got from its last weighing to today's.
import time { Date }
import ./history { Change }
import ./item { Item }
import ./load { Arm, Figure, Load, Product }

// One item going in or coming out. Only those that are in the logbook have a date.
pub data Line { name: Text, change: Change, arm: Arm, load: Load, date: Date?, note: Text }

pub type Ledger {
  pub readonly last: Load,
  pub readonly recorded: List<Line>,
  pub readonly confirmed: List<Line>,
  pub readonly unexplained: Load,
  pub readonly weighed: Load,
}
  // The lines add up to what's on the scales, to the last decimal place.
  claim @weighed.weight
    == @last.weight + @recorded.sum(weight_of) + @confirmed.sum(weight_of) + @unexplained.weight
  claim @weighed.moment
    == @last.moment + @recorded.sum(moment_of) + @confirmed.sum(moment_of) + @unexplained.moment

fn weight_of(line: Line) -> Figure { line.load.weight }

fn moment_of(line: Line) -> Product { line.load.moment }

pub fn total(lines: [Line]) -> Load {
  Load { weight: lines.sum(weight_of), moment: lines.sum(moment_of) }
}

pub fn Ledger.new(last: Load, items: [Item], weighed: Load) -> Ledger {
  // Nothing is absorbed. The weighings stand as given, and each line has a listed item's figures.
  claim result.last == last and result.weighed == weighed
  claim every line in result.recorded {
    any item in items { is_as_listed(line, item) }
  }

  claim every line in result.confirmed {
    any item in items { is_as_listed(line, item) }
  }

  // No line is dropped or doubled. Each item counts once at most, however often it went in and out.
  claim result.unexplained.weight.units
    == weighed.weight.units - last.weight.units - items.sum(net_weight)
  claim result.unexplained.moment.units
    == weighed.moment.units - last.moment.units - items.sum(net_moment)

  var recorded = List<Line>(), confirmed = List<Line>()
  for done, item in items {
    invariant (recorded.sum(weight_of) + confirmed.sum(weight_of)).units
      == items[..done].sum(net_weight)
    invariant (recorded.sum(moment_of) + confirmed.sum(moment_of)).units
      == items[..done].sum(net_moment)

    recorded.append(recorded_lines(item))
    if item.is_confirmed() { confirmed.push(missing_line(item)) }
  }

  recorded.sort_by(line => line.date?.day_number() else 0)
  unexplained = weighed.minus(last).minus(total(recorded)).minus(total(confirmed))
  Ledger { last, recorded, confirmed, unexplained, weighed }
}

// What the aircraft should weigh, going by its records alone.
pub fn Ledger.on_paper(self) -> Load { @last.plus(total(@recorded)) }

// The entry that the logbook lacks, if it's wrong about this item.
pub fn missing_line(item: Item) -> Line {
  line_for(item, if item.history.is_aboard() { :removed } else { :installed }, none, item.note)
}

fn recorded_lines(item: Item) -> List<Line> {
  spec history = item.history
  claim adds_up(result, item, history.is_aboard())
  claim every line in result { is_as_listed(line, item) }

  var lines = List<Line>()
  for done, entry in item.history.entries {
    invariant adds_up(
      lines,
      item,
      if done == 0 { history.was_aboard } else { history.entries[done - 1].change == :installed },
    )

    lines.push(line_for(item, entry.change, entry.date, entry.reference))
  }

  lines
}

fn line_for(item: Item, change: Change, date: Date?, note: Str) -> Line {
  Line {
    name: item.name,
    change,
    arm: item.arm,
    load: item.effect(change == :installed),
    date,
    note,
  }
}

spec fn is_as_listed(line: Line, item: Item) -> Bool {
  weight = if line.change == :installed { item.weight.units } else { -item.weight.units }
  line.name == item.name
    and line.arm == item.arm
    and line.load.weight.units == weight
    and line.load.moment.units == weight * item.arm.units
}

spec fn adds_up(lines: [Line], item: Item, is_aboard: Bool) -> Bool {
  lines.sum(weight_of).units == gain(item.history.was_aboard, is_aboard, item.weight.units)
    and lines.sum(moment_of).units
      == gain(item.history.was_aboard, is_aboard, item.weight.units * item.arm.units)
}

// What an item has added since the last weighing. What was seen outranks what was written.
spec fn net(item: Item, amount: Int) -> Int {
  is_aboard = match item.sighting {
    :present => true
    :absent => false
    :unchecked => item.history.is_aboard()
  }

  gain(item.history.was_aboard, is_aboard, amount)
}

spec fn gain(was_aboard: Bool, is_aboard: Bool, amount: Int) -> Int {
  (if is_aboard { amount } else { 0 }) - (if was_aboard { amount } else { 0 })
}

spec fn net_weight(item: Item) -> Int { net(item, item.weight.units) }

spec fn net_moment(item: Item) -> Int { net(item, item.weight.units * item.arm.units) }
