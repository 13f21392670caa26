// How the ledger's small lines come to share one row of the worksheet. Only lines are folded. The
// totals and what's unexplained aren't lines, so no limit can reach them.
import ./ledger { Line, total }
import ./load { Load, Weight }

// What one row stands for.
pub type Portion = single(Line) | folded(List<Line>)

pub fn Portion.load(self) -> Load {
  match self {
    :single(line) => line.load
    :folded(lines) => total(lines)
  }
}

// The small lines, if there are several, become one portion where the last of them stood.
pub fn fold(lines: [Line], limit: Weight) -> List<Portion> {
  small = lines.filter(line => is_small(line, limit))
  if small.size < 2 { return singly(lines) }

  last = lines.find_last_where(line => is_small(line, limit)) else panic("there are several")
  var portions = singly(lines[..last].filter(line => not is_small(line, limit)))
  portions.push(:folded(small))
  portions + singly(lines[last + 1..])
}

// A limit of zero turns folding off, even for lines that weigh nothing.
fn is_small(line: Line, limit: Weight) -> Bool { limit > 0 and line.load.weight.abs() <= limit }

fn singly(lines: [Line]) -> List<Portion> { lines.map(line => Portion.single(line)) }
