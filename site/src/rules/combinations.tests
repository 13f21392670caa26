const hangar = Margin { scales: Scales { single_arm: -10, main_arm: 60, tolerance: 0.5 } }

fn picks_for(loads: List<Load>, gap: Load) -> List<List<Size>> {
  Puzzle { loads, gap, margin: hangar }.solve(10).best.map(found => found.picks)
}

test "the right weight in the wrong place isn't a match" {
  expect picks_for([Load.at(12, 20), Load.at(12, 100)], Load.at(12, 100)) == [[1]]
}

test "the right moment with the wrong weight isn't a match" {
  expect picks_for([Load.at(24, 50)], Load.at(12, 100)) == []
}

test "a load can't be used twice" { expect picks_for([Load.at(6, 100)], Load.at(12, 100)) == [] }

test "one load comes before two, even if the two fit better" {
  loads: List<Load> = [Load.at(4, 50), Load.at(8, 50), Load.at(12.5, 50)]
  expect picks_for(loads, Load.at(12, 50)) == [[2], [0, 1]]
}

test "a match isn't repeated with something light added" {
  expect picks_for([Load.at(0.1, 50), Load.at(12, 50)], Load.at(12.1, 50)) == [[1]]
}

test "nothing is offered for a gap that may be only scale error" {
  expect picks_for([Load.at(1, 50)], Load.at(1, 50)) == []
}

// The slow model shares no arithmetic with the search. A subset is a number with a bit for each
// load. This gives the worst scale's error in units in which the tolerance is 700,000.
fn model_error(loads: [Load], gap: Load, subset: Int) -> Int {
  var weight = gap.weight.units, moment = gap.moment.units
  for i, load in loads {
    if (subset >> i) & 1 == 0 { continue }
    weight -= load.weight.units
    moment -= load.moment.units
  }

  on_nose = weight * 6000 - moment
  max(2 * on_nose.abs(), (weight * 7000 - on_nose).abs())
}

fn model_matches(loads: [Load], gap: Load) -> List<Int> {
  fitting = List
    .filled_by(1 << loads.size, subset => Int(subset))
    .filter(subset => subset.count_ones() <= 3 and model_error(loads, gap, subset) <= 700_000)

  // The empty subset is nothing to offer, but if it fits then every other has a spare load.
  fitting.filter(
    subset => subset != 0 and not fitting.any(part => part != subset and part & subset == part)
  )
}

// Coarse steps make ties, and errors that are exactly at the tolerance, common.
type HalfPounds = Int where -12 <= it <= 12
type Station = Int where -1 <= it <= 3

fn coarse_load(drawn: (HalfPounds, Station)) -> Load {
  Load.at(Figure.units(drawn.0 * 50), Figure(drawn.1 * 35 - 10))
}

test "the search finds just what trying every subset finds, best first" (
  drawn: List<(HalfPounds, Station)>,
  parts: [(HalfPounds, Station); 2],
) {
  loads = drawn[..min(drawn.size, 9)].map(coarse_load).sorted_by(load => load.weight)
  gap = coarse_load(parts[0]).plus(coarse_load(parts[1]))
  expected = model_matches(loads, gap)

  all = Puzzle { loads, gap, margin: hangar }.solve(1000)
  subsets = all.best.map(found => found.picks.sum(pick => 1 << pick))
  expect subsets.sorted() == expected

  ranks = subsets.map(subset => (subset.count_ones(), model_error(loads, gap, subset)))
  expect ranks == ranks.sorted()

  few = Puzzle { loads, gap, margin: hangar }.solve(2)
  expect few.best == all.best[..min(2, expected.size)] and few.total == expected.size
  expect few.mentions
    == List.filled_by(loads.size, i => Int(expected.count(subset => (subset >> i) & 1 == 1)))
}
