// How the ledger's small lines come to share one row of the worksheet. Only lines are folded. The
// totals and what's unexplained aren't lines, so no limit can reach them.
import ./ledger { Ledger, Line, lines_of, total }
import ./load { Load, Weight }

// What one row stands for.
pub type Portion = single(Line) | folded(List<Line>)

pub fn Portion.load(self) -> Load {
  claim result.weight.units == shown_weight(self) and result.moment.units == shown_moment(self)

  match self {
    :single(line) => line.load
    :folded(lines) => total(lines)
  }
}

// The small lines, if there are several, become one portion where the last of them stood.
pub fn fold(lines: [Line], limit: Weight) -> List<Portion> {
  spec light = lines.filter(line => is_within(line, limit))
  spec heavy = own_rows(lines.filter(line => not is_within(line, limit)))

  claim result.sum(shown_weight) == lines.sum(line => line.load.weight.units)
  claim result.sum(shown_moment) == lines.sum(line => line.load.moment.units)
  claim if limit == 0 or light.size < 2 {
    result == own_rows(lines)
  } else {
    any at in 0..=heavy.size {
      result == heavy[..at] + [Portion.folded(light)] + heavy[at..]
        and heavy.size - at == count_after_last_light(lines, limit)
    }
  }

  // A reviewer never loses sight of a change that's heavier than the limit.
  claim every line in lines { is_within(line, limit) or result.has(:single(line)) }

  // Zero turns folding off, even for lines that weigh nothing.
  if limit == 0 { return singly(lines) }

  var portions = List<Portion>(), small = List<Line>(), place = 0
  for done, line in lines {
    invariant small == lines[..done].filter(other => is_within(other, limit))
    invariant portions == own_rows(lines[..done].filter(other => not is_within(other, limit)))
    invariant 0 <= place <= portions.size
      and portions.size - place == count_after_last_light(lines[..done], limit)
    invariant portions.sum(shown_weight) + shown_weight(:folded(small))
      == lines[..done].sum(other => other.load.weight.units)
    invariant portions.sum(shown_moment) + shown_moment(:folded(small))
      == lines[..done].sum(other => other.load.moment.units)

    if line.load.weight.abs() <= limit {
      small.push(line)
      place = portions.size
    } else {
      portions.push(:single(line))
    }
  }

  if small.size < 2 { return singly(lines) }
  portions.insert(place, :folded(small))
  portions
}

// Which of its lines a folded row names, given those that have a warning. Naming only some of an
// item's changes could show it removed twice.
pub fn lines_to_name(small: [Line], warned: [Line]) -> List<Line> {
  claim every name: Text {
    lines_of(name, result)
      == if warned.any(line => line.name == name) { lines_of(name, small) } else { [] }
  }

  names = Set.of(warned.map(line => line.name))
  small.filter(line => names.has(line.name))
}

fn singly(lines: [Line]) -> List<Portion> { lines.map(line => Portion.single(line)) }

spec fn is_within(line: Line, limit: Weight) -> Bool {
  -limit.units <= line.load.weight.units <= limit.units
}

spec fn count_after_last_light(lines: [Line], limit: Weight) -> Int {
  last = lines.last() else return 0
  if is_within(last, limit) {
    0
  } else {
    count_after_last_light(lines[..lines.size - 1], limit) + 1
  }
}

spec fn own_rows(lines: [Line]) -> [Portion] { lines.map(line => Portion.single(line)) }

spec fn shown_weight(portion: Portion) -> Int {
  match portion {
    :single(line) => line.load.weight.units
    :folded(lines) => lines.sum(line => line.load.weight.units)
  }
}

spec fn shown_moment(portion: Portion) -> Int {
  match portion {
    :single(line) => line.load.moment.units
    :folded(lines) => lines.sum(line => line.load.moment.units)
  }
}

// However they're folded, the rows add up to "On paper today", and then with all that's
// unexplained to the total at the foot.
pub proof fn rows_add_up(account: Ledger, limit: Weight) {
  claim if fold(account.recorded, limit) returns above
      and fold(account.confirmed, limit) returns below
      and account.on_paper() returns on_paper {
    on_paper.weight.units == account.last.weight.units + above.sum(shown_weight)
      and on_paper.moment.units == account.last.moment.units + above.sum(shown_moment)
      and account.weighed.weight.units
        == on_paper.weight.units + below.sum(shown_weight) + account.unexplained.weight.units
      and account.weighed.moment.units
        == on_paper.moment.units + below.sum(shown_moment) + account.unexplained.moment.units
  }
}
