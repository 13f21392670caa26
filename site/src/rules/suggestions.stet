// The items that are worth a look, because the records being wrong about them would close the gap.
import ./combinations { Match, Matches, Puzzle }
import ./equipment { are_named_apart }
import ./item { Item }
import ./load { Figure, Load }
import ./margin { Margin }

// `leftover` is what would still be unexplained if every one of the items were confirmed, with the
// fuel as stated. `fuel_needed` is how much more than that it takes for them to fit.
pub data Suggestion { items: List<Item>, leftover: Load, fuel_needed: Figure }

// The item of the best suggestion that's in the most of them. Any other item may be in many only by
// coincidence.
pub data Lead { item: Item, mentions: Int }

pub data Suggestions { best: List<Suggestion>, total: Int, lead: Lead? }

pub fn suggest(items: [Item], gap: Load, margin: Margin, limit: Size) -> Suggestions {
  // A suggestion fits both the weight and the balance, for one possible weight of fuel.
  claim every offered in result.best { is_fit(offered, gap, margin) }

  // What has been inspected is never second-guessed.
  claim every offered in result.best {
    every item in offered.items { items.has(item) and item.sighting == :unchecked }
  }

  // A suggestion has one to three items, and can't take one out twice or put one in twice.
  claim every offered in result.best { 1 <= offered.items.size <= 3 }
  claim if are_named_apart(items) {
    every offered in result.best { are_named_apart(offered.items) }
  }

  // Nothing that fits is missed, unless the gap may be only error or the list is cut short.
  claim result.best.size == min(result.total, limit)
  claim if margin.is_within_tolerance(gap) {
    result.total == 0
  } else {
    every chosen: List<Item> {
      if would_explain(chosen, items, gap, margin) {
        result.total > limit or offers_some_of(result.best, chosen)
      }
    }
  }

  suspects = items
    .filter(item => item.sighting == :unchecked)
    .sorted_by(item => item.unlogged_change().weight)
  prove if are_named_apart(items) { are_named_apart(suspects) }

  puzzle = Puzzle { loads: suspects.map(item => item.unlogged_change()), gap, margin }
  matches = puzzle.solve(limit)

  best = matches.best.map(found => name_items(found, puzzle, suspects))

  prove every chosen: List<Item> {
    if not margin.is_within_tolerance(gap) and would_explain(chosen, items, gap, margin) {
      matches.total > limit or offers_some_of(best, chosen)
    }
  } by {
    is_not_missed(chosen, suspects, puzzle, matches, best, limit)
  }

  Suggestions { best, total: matches.total, lead: find_lead(suspects, matches) }
}

// One to three different items, none inspected, that would close the gap if they were confirmed.
pub spec fn would_explain(chosen: [Item], items: [Item], gap: Load, margin: Margin) -> Bool {
  1 <= chosen.size <= 3
    and chosen.all_distinct(item => item)
    and (every item in chosen { items.has(item) and item.sighting == :unchecked })
    and closes(chosen, gap, margin)
}

spec fn closes(chosen: [Item], gap: Load, margin: Margin) -> Bool {
  margin.allows(
    gap.weight.units - chosen.sum(item => item.unlogged_change().weight).units,
    gap.moment.units - chosen.sum(item => item.unlogged_change().moment).units,
  )
}

// A suggestion may have fewer of the items, if the others are too light to matter.
pub spec fn offers_some_of(best: [Suggestion], chosen: [Item]) -> Bool {
  any offered in best {
    every item in offered.items { chosen.has(item) }
  }
}

pub spec fn is_fit(offered: Suggestion, gap: Load, margin: Margin) -> Bool {
  offered.leftover.weight == gap.weight - offered.items.sum(item => item.unlogged_change().weight)
    and offered.leftover.moment
      == gap.moment - offered.items.sum(item => item.unlogged_change().moment)
    and margin.needs(offered.leftover, offered.fuel_needed)
}

// Neither a suggestion nor a finding can take out what the logbook has already taken out.
pub proof fn never_removes_again(item: Item) {
  claim if item.history.entries.last() is some(latest) and latest.change == :removed {
    item.unlogged_change().weight == item.weight
  }
}

fn name_items(found: Match, puzzle: Puzzle, suspects: [Item]) -> Suggestion {
  proved require puzzle.is_answer(found)
  proved require puzzle.loads == suspects.map(item => item.unlogged_change())
  claim is_fit(result, puzzle.gap, puzzle.margin)
  claim every item in result.items { suspects.has(item) }
  claim result.items == found.picks.map(pick => suspects[pick])
  claim if are_named_apart(suspects) { are_named_apart(result.items) }

  var items = List<Item>()
  for done, pick in found.picks {
    invariant items.sum(item => item.unlogged_change().weight)
      == found.picks[..done].sum(at => puzzle.loads[at].weight)
    invariant items.sum(item => item.unlogged_change().moment)
      == found.picks[..done].sum(at => puzzle.loads[at].moment)

    items.push(suspects[pick])
  }

  Suggestion { items, leftover: found.leftover, fuel_needed: found.fuel_needed }
}

// Of items that tie, this names the one that comes first in the suggestion.
fn find_lead(suspects: [Item], matches: Matches) -> Lead? {
  picks = (try matches.best.first()).picks
  most = try picks.map(pick => matches.mentions[pick]).max()
  if most < 2 { return none }
  Lead {
    item: suspects[try picks.first_where(pick => matches.mentions[pick] == most)],
    mentions: most,
  }
}

proof fn is_not_missed(
  chosen: [Item],
  suspects: [Item],
  puzzle: Puzzle,
  matches: Matches,
  best: [Suggestion],
  limit: Size,
) {
  require 1 <= chosen.size <= 3 and chosen.all_distinct(item => item)
  require every item in chosen { suspects.has(item) }
  require closes(chosen, puzzle.gap, puzzle.margin)
  require puzzle.loads == suspects.map(item => item.unlogged_change())
  require puzzle.is_covered_by(matches, limit) and best.size == matches.best.size
  require every i, found in matches.best {
    puzzle.is_answer(found) and best[i].items == found.picks.map(pick => suspects[pick])
  }

  claim matches.total > limit or offers_some_of(best, chosen)

  spec picks = chosen.map(item => suspects.find(item) else 0)
  prove every i in 0..chosen.size { picks[i] < suspects.size and suspects[picks[i]] == chosen[i] }
  prove every i in 0..chosen.size { puzzle.loads[picks[i]] == chosen[i].unlogged_change() }
  prove puzzle.fits(picks) by { cases chosen.size }
  combinations.finds_some_of(puzzle, matches, limit, picks)
}
