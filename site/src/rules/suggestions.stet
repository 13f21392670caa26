// The items that are worth a look, because the records being wrong about them would close the gap.
import ./combinations { Match, Puzzle }
import ./equipment { are_named_apart }
import ./item { Item }
import ./load { Load }
import ./scales { Scales }

// `leftover` is what would still be unexplained if every one of the items were confirmed.
pub data Suggestion { items: List<Item>, leftover: Load }

// The item that's in the most suggestions, so that one look at it settles the most.
pub data Lead { item: Item, mentions: Int }

pub data Suggestions { best: List<Suggestion>, total: Int, lead: Lead? }

pub fn suggest(items: [Item], gap: Load, scales: Scales, limit: Size) -> Suggestions {
  // A suggestion fits both the weight and the balance, within the scales' tolerance.
  claim every offered in result.best { is_fit(offered, gap, scales) }

  // What has been inspected is never second-guessed.
  claim every offered in result.best {
    every item in offered.items { items.has(item) and item.sighting == :unchecked }
  }

  // A suggestion has one to three items, and can't take one out twice or put one in twice.
  claim every offered in result.best { 1 <= offered.items.size <= 3 }
  claim if are_named_apart(items) {
    every offered in result.best { are_named_apart(offered.items) }
  }

  suspects =
    items.filter(item => item.sighting == :unchecked).sorted_by(item => item.correction().weight)
  prove if are_named_apart(items) { are_named_apart(suspects) }

  puzzle = Puzzle { loads: suspects.map(item => item.correction()), gap, scales }
  matches = puzzle.solve(limit)

  Suggestions {
    best: matches.best.map(found => name_items(found, puzzle, suspects)),
    total: matches.total,
    lead: find_lead(suspects, matches.mentions),
  }
}

spec fn is_fit(offered: Suggestion, gap: Load, scales: Scales) -> Bool {
  offered.leftover.weight == gap.weight - offered.items.sum(item => item.correction().weight)
    and offered.leftover.moment == gap.moment - offered.items.sum(item => item.correction().moment)
    and scales.is_within_tolerance(offered.leftover)
}

// Neither a suggestion nor a finding can take out what the logbook has already taken out.
pub proof fn never_removes_again(item: Item) {
  claim if item.history.entries.last() is some(latest) and latest.change == :removed {
    item.correction().weight == item.weight
  }
}

fn name_items(found: Match, puzzle: Puzzle, suspects: [Item]) -> Suggestion {
  proved require puzzle.is_answer(found)
  proved require puzzle.loads == suspects.map(item => item.correction())
  claim is_fit(result, puzzle.gap, puzzle.scales)
  claim every item in result.items { suspects.has(item) }
  claim result.items == found.picks.map(pick => suspects[pick])
  claim if are_named_apart(suspects) { are_named_apart(result.items) }

  var items = List<Item>()
  for done, pick in found.picks {
    invariant items.sum(item => item.correction().weight)
      == found.picks[..done].sum(at => puzzle.loads[at].weight)
    invariant items.sum(item => item.correction().moment)
      == found.picks[..done].sum(at => puzzle.loads[at].moment)

    items.push(suspects[pick])
  }

  Suggestion { items, leftover: found.leftover }
}

fn find_lead(suspects: [Item], mentions: [Int]) -> Lead? {
  most = try mentions.max()
  if most < 2 { return none }
  Lead { item: suspects[try mentions.find_last_where(count => count == most)], mentions: most }
}
