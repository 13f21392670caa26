// Finds the few loads, out of many, that add up to a gap as nearly as the weighing can tell.
import ./load { Figure, Load }
import ./margin { Margin }
import ./scales { Scales }

// `picks` are positions in the list of loads, and `leftover` is the part of the gap that they miss.
pub data Match { picks: List<Size>, leftover: Load, fuel_needed: Figure }

pub data Matches {
  best: List<Match>,
  // These two also count the matches that didn't make it into `best`.
  total: Int,
  mentions: List<Int>,
}

pub data Puzzle { loads: List<Load>, gap: Load, margin: Margin }

// Tries one, two and three loads. With only two measurements to go on, nearly any gap could be
// matched by some four of them, by coincidence.
pub fn Puzzle.solve(self, limit: Size) -> Matches {
  proved require @is_by_weight()
  claim every found in result.best { @is_answer(found) }
  claim result.best.size == min(result.total, limit)
  claim if @margin.is_within_tolerance(@gap) {
    result.total == 0
  } else {
    @is_covered_by(result, limit)
  }

  var matches = Matches { best: [], total: 0, mentions: List.filled(@loads.size, 0) }
  if @margin.could_hide(@gap) { return matches }

  @complete([], limit, edit matches)
  for first in 0..@loads.size {
    invariant every picks: List<Size> {
      if @is_wanted(picks) and (picks.size == 1 or picks[0] < first) {
        matches.includes(picks, limit)
      }
    }

    @complete([first], limit, edit matches)
    for second in first + 1..@loads.size {
      invariant every picks: List<Size> {
        if @is_wanted(picks) and comes_before(picks, first, second) {
          matches.includes(picks, limit)
        }
      }

      @complete([first, second], limit, edit matches)
    }
  }

  matches
}

// Whether the search tries `picks` before those that start with `first` and `second`.
spec fn comes_before(picks: [Size], first: Int, second: Int) -> Bool {
  picks.size <= 1
    or picks[0] < first
    or picks[0] == first and (picks.size == 2 or picks[1] < second)
}

pub spec fn Puzzle.is_answer(self, found: Match) -> Bool {
  1 <= found.picks.size <= 3
    and @are_different_loads(found.picks)
    and found.leftover.weight == @gap.weight - found.picks.sum(pick => @loads[pick].weight)
    and found.leftover.moment == @gap.moment - found.picks.sum(pick => @loads[pick].moment)
    and @margin.needs(found.leftover, found.fuel_needed)
}

spec fn Puzzle.are_different_loads(self, picks: [Size]) -> Bool {
  (every pick in picks { pick < @loads.size })
    and every i in 1..picks.size { picks[i - 1] < picks[i] }
}

pub spec fn Puzzle.is_by_weight(self) -> Bool {
  every later in 0..@loads.size {
    every earlier in 0..later { @loads[earlier].weight <= @loads[later].weight }
  }
}

// Each match of one, two or three loads has been found, unless it has a load to spare.
pub spec fn Puzzle.is_covered_by(self, matches: Matches, limit: Size) -> Bool {
  every picks: List<Size> {
    if @is_wanted(picks) { matches.includes(picks, limit) }
  }
}

spec fn Puzzle.is_wanted(self, picks: [Size]) -> Bool {
  1 <= picks.size <= 3
    and @are_different_loads(picks)
    and @fits(picks)
    and not @fewer_would_do(picks)
}

spec fn Puzzle.fewer_would_do(self, picks: [Size]) -> Bool {
  opaque
  match picks {
    [a, b] => @fits([a]) or @fits([b])
    [a, b, c] =>
      @fits([a]) or @fits([b]) or @fits([c]) or @fits([a, b]) or @fits([a, c]) or @fits([b, c])
    else => false
  }
}

pub spec fn Puzzle.fits(self, picks: [Size]) -> Bool {
  (every pick in picks { pick < @loads.size })
    and @margin.allows(
      @gap.weight.units - picks.sum(pick => @loads[pick].weight).units,
      @gap.moment.units - picks.sum(pick => @loads[pick].moment).units,
    )
}

// Once there are more matches than the limit, some are only counted.
pub spec fn Matches.includes(self, picks: [Size], limit: Size) -> Bool {
  @total > limit or any found in @best { found.picks == picks }
}

// Keeps each match that is `start` and one later load. Only a short run of the loads weighs about
// the right amount, which is what keeps a list of hundreds quick.
fn Puzzle.complete(self, start: [Size], limit: Size, edit matches: Matches) {
  proved require start.size <= 2 and @are_different_loads(start)
  proved require every found in matches.best { @is_answer(found) }
  proved require @is_by_weight() and matches.best.size == min(matches.total, limit)
  claim every found in matches.best { @is_answer(found) }
  claim matches.best.size == min(matches.total, limit)
  claim every picks: List<Size> {
    if (old matches).includes(picks, limit) { matches.includes(picks, limit) }
  }

  claim every picks: List<Size> {
    if @is_wanted(picks) and is_one_more(picks, start) { matches.includes(picks, limit) }
  }

  wanted = @leftover(start)
  slack = @margin.total_tolerance()
  lightest = @loads.partition_point(load => load.weight < wanted.weight - slack)
  next = if start.last() is some(last) { last + 1 } else { 0 }
  for pick in max(lightest, next)..@loads.size {
    invariant every last in 0..min(pick, @loads.size) {
      if @is_wanted(start + [last]) { matches.includes(start + [last], limit) }
    }

    invariant every other: List<Size> {
      if (old matches).includes(other, limit) { matches.includes(other, limit) }
    }

    if @loads[pick].weight > wanted.weight + slack { break }
    fuel_needed = @margin.fuel_needed(wanted.minus(@loads[pick])) else continue

    picks = start + [pick]
    if not @has_spare_load(picks) {
      matches.keep(Match { picks, leftover: @leftover(picks), fuel_needed }, @margin.scales, limit)
    }
  }

  prove every last in 0..@loads.size {
    if @is_wanted(start + [last]) { matches.includes(start + [last], limit) }
  }

  prove every picks: List<Size> {
    if @is_wanted(picks) and is_one_more(picks, start) { matches.includes(picks, limit) }
  } by {
    spec last = picks[start.size]
    prove picks == start + [last] and last < @loads.size
    prove @is_wanted(start + [last])
  }
}

spec fn is_one_more(picks: [Size], start: [Size]) -> Bool {
  picks.size == start.size + 1 and every i in 0..start.size { picks[i] == start[i] }
}

fn Puzzle.leftover(self, picks: [Size]) -> Load {
  Load {
    weight: @gap.weight - picks.sum(pick => @loads[pick].weight),
    moment: @gap.moment - picks.sum(pick => @loads[pick].moment),
  }
}

// Without this test, each real match would come back many times, padded with things that are too
// light for the scales to notice.
fn Puzzle.has_spare_load(self, picks: [Size]) -> Bool {
  proved require 1 <= picks.size <= 3 and @are_different_loads(picks)
  claim result == @fewer_would_do(picks)

  leftover = @leftover(picks)
  picks.size > 1 and picks.any(pick => {
    fits_alone = @margin.could_hide(@gap.minus(@loads[pick]))
    fits_alone or @margin.could_hide(leftover.plus(@loads[pick]))
  })
}

// Fewer loads come first, since one forgotten entry is likelier than three. Then the one that needs
// less of the fuel's tolerance does, and then the closer fit with the fuel as stated.
fn Match.rank(self, scales: Scales) -> (Int, Int, Int) {
  (@picks.size, @fuel_needed.abs().units, scales.strain(@leftover).units)
}

fn Matches.keep(edit self, found: Match, scales: Scales, limit: Size) {
  proved require @best.size == min(@total, limit)
  claim every kept in @best { kept == found or (old @best).has(kept) }
  claim @best.size == min(@total, limit) and @includes(found.picks, limit)
  claim every picks: List<Size> {
    if (old self).includes(picks, limit) { @includes(picks, limit) }
  }

  @total += 1
  for pick in found.picks { @mentions[pick] += 1 }

  rank = found.rank(scales)
  @best.insert(@best.partition_point(other => other.rank(scales) <= rank), found)
  @best.truncate(limit)
}

// If up to three loads fit, in any order, there's a match that uses no others.
pub proof fn finds_some_of(puzzle: Puzzle, matches: Matches, limit: Size, picks: [Size]) {
  require puzzle.is_covered_by(matches, limit)
  require 1 <= picks.size <= 3 and picks.all_distinct(pick => pick) and puzzle.fits(picks)
  decreases picks.size
  claim matches.has_some_of(picks, limit)

  match picks {
    [a] => prove matches.includes([a], limit)
    [a, b] => {
      if puzzle.fits([a]) { finds_some_of(puzzle, matches, limit, [a]) }
      if puzzle.fits([b]) { finds_some_of(puzzle, matches, limit, [b]) }
      spec ordered: [Size] = [min(a, b), max(a, b)]
      prove puzzle.fits(ordered)
      prove puzzle.fewer_would_do(ordered) or matches.includes(ordered, limit)
    }
    [a, b, c] => {
      spec low = min(a, min(b, c))
      spec high = max(a, max(b, c))
      spec middle = if low < a < high { a } else if low < b < high { b } else { c }
      prove low < middle < high and picks.has(low) and picks.has(middle) and picks.has(high)
      prove puzzle.fits([low, middle, high]) by {
        cases a < b
        cases b < c
        cases a < c
      }

      finds_some_of_three(puzzle, matches, limit, low, middle, high)
    }
    else => {}
  }
}

proof fn finds_some_of_three(
  puzzle: Puzzle,
  matches: Matches,
  limit: Size,
  a: Size,
  b: Size,
  c: Size,
) {
  require puzzle.is_covered_by(matches, limit)
  require a < b < c < puzzle.loads.size and puzzle.fits([a, b, c])
  claim matches.has_some_of([a, b, c], limit)

  prove if puzzle.fits([a]) { matches.includes([a], limit) }
  prove if puzzle.fits([b]) { matches.includes([b], limit) }
  prove if puzzle.fits([c]) { matches.includes([c], limit) }
  prove if puzzle.is_wanted([a, b]) { matches.includes([a, b], limit) }
  prove if puzzle.is_wanted([a, c]) { matches.includes([a, c], limit) }
  prove if puzzle.is_wanted([b, c]) { matches.includes([b, c], limit) }
  prove if puzzle.is_wanted([a, b, c]) { matches.includes([a, b, c], limit) }
}

pub spec fn Matches.has_some_of(self, picks: [Size], limit: Size) -> Bool {
  @total > limit or any found in @best {
    every pick in found.picks { picks.has(pick) }
  }
}
