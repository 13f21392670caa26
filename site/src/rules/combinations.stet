// Finds the few loads, out of many, that add up to a gap as nearly as the scales can tell.
import ./load { Load }
import ./scales { Scales }

// `picks` are positions in the list of loads, and `leftover` is the part of the gap that they miss.
pub data Match { picks: List<Size>, leftover: Load }

pub data Matches {
  best: List<Match>,
  // These two also count the matches that didn't make it into `best`.
  total: Int,
  mentions: List<Int>,
}

// The loads have to be in order of weight, or matches will be missed.
pub data Puzzle { loads: List<Load>, gap: Load, scales: Scales }

// Tries one, two and three loads. With only two measurements to go on, nearly any gap could be
// matched by some four of them, by coincidence.
pub fn Puzzle.solve(self, limit: Size) -> Matches {
  claim every found in result.best { @is_answer(found) }

  var matches = Matches { best: [], total: 0, mentions: List.filled(@loads.size, 0) }
  if @scales.could_hide(@gap) { return matches }

  @complete([], limit, edit matches)
  for first in 0..@loads.size {
    @complete([first], limit, edit matches)
    for second in first + 1..@loads.size { @complete([first, second], limit, edit matches) }
  }

  matches
}

pub spec fn Puzzle.is_answer(self, found: Match) -> Bool {
  1 <= found.picks.size <= 3
    and @are_different_loads(found.picks)
    and found.leftover.weight == @gap.weight - found.picks.sum(pick => @loads[pick].weight)
    and found.leftover.moment == @gap.moment - found.picks.sum(pick => @loads[pick].moment)
    and @scales.is_within_tolerance(found.leftover)
}

spec fn Puzzle.are_different_loads(self, picks: [Size]) -> Bool {
  (every pick in picks { pick < @loads.size })
    and every i in 1..picks.size { picks[i - 1] < picks[i] }
}

// Keeps each match that is `start` and one later load. Only a short run of the loads weighs about
// the right amount, which is what keeps a list of hundreds quick.
fn Puzzle.complete(self, start: [Size], limit: Size, edit matches: Matches) {
  proved require start.size <= 2 and @are_different_loads(start)
  proved require every found in matches.best { @is_answer(found) }
  claim every found in matches.best { @is_answer(found) }

  wanted = @leftover(start)
  slack = @scales.total_tolerance()
  lightest = @loads.partition_point(load => load.weight < wanted.weight - slack)
  next = if start.last() is some(last) { last + 1 } else { 0 }
  for pick in max(lightest, next)..@loads.size {
    if @loads[pick].weight > wanted.weight + slack { break }
    if not @scales.could_hide(wanted.minus(@loads[pick])) { continue }

    picks = start + [pick]
    if not @has_spare_load(picks) {
      matches.keep(Match { picks, leftover: @leftover(picks) }, @scales, limit)
    }
  }
}

fn Puzzle.leftover(self, picks: [Size]) -> Load {
  Load {
    weight: @gap.weight - picks.sum(pick => @loads[pick].weight),
    moment: @gap.moment - picks.sum(pick => @loads[pick].moment),
  }
}

// Without this test, each real match would come back many times, padded with things that are too
// light for the scales to notice.
fn Puzzle.has_spare_load(self, picks: [Size]) -> Bool {
  leftover = @leftover(picks)
  picks.size > 1 and picks.any(pick => {
    fits_alone = @scales.could_hide(@gap.minus(@loads[pick]))
    fits_alone or @scales.could_hide(leftover.plus(@loads[pick]))
  })
}

// Fewer loads come first, since one forgotten entry is likelier than three. Then the closer fit
// does.
fn Match.rank(self, scales: Scales) -> (Int, Int) { (@picks.size, scales.strain(@leftover).units) }

fn Matches.keep(edit self, found: Match, scales: Scales, limit: Size) {
  claim every kept in @best { kept == found or (old @best).has(kept) }

  @total += 1
  for pick in found.picks { @mentions[pick] += 1 }

  rank = found.rank(scales)
  @best.insert(@best.partition_point(other => other.rank(scales) <= rank), found)
  @best.truncate(limit)
}
