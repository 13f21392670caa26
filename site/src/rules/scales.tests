const scales = Scales { single_arm: -10, main_arm: 60, tolerance: 1 }

test "each scale may be off by its whole tolerance, and no more" {
  expect scales.could_hide(scales.load_of(1, 2))
  expect scales.could_hide(scales.load_of(-1, 2))
  expect not scales.could_hide(scales.load_of(1.01, 0))
  expect not scales.could_hide(scales.load_of(0, -2.01))
}

test "a weight that's small enough is refused if its balance is wrong" {
  expect scales.could_hide(Load.at(1, 40))
  expect not scales.could_hide(Load.at(1, 200))
  expect not scales.could_hide(Load { weight: 0, moment: 71 })
}

test "with no tolerance, only an exact match passes" {
  perfect = Scales { ..scales, tolerance: 0 }
  expect perfect.could_hide(Load {})
  expect not perfect.could_hide(Load { moment: 0.0001 })
}

test "moving the datum changes no answer" (hundredths: i8, arm: i8, shift: i16) {
  (weight, by) = (Figure.units(Int(hundredths) * 3), Figure(shift))
  moved = Scales { single_arm: by - 10, main_arm: by + 60, tolerance: 1 }
  expect moved.could_hide(Load.at(weight, Figure(arm) + by))
    == scales.could_hide(Load.at(weight, Figure(arm)))
}

test "a load behind the main wheels lifts the nose" {
  expect scales.shares_of(Load.at(14, 95)) == (-7, 21)
}

test "a load's place is known only as well as the scales allow" {
  // The ends are 1,440 / 17 = 84.706 if every scale reads low, and 1,220 / 11 = 110.909 if they
  // all read high.
  expect scales.locate(Load.at(14, 95)) == some(Span { forward: 84.70, aft: 110.91 })
  expect scales.locate(Load.at(-14, 95)) == some(Span { forward: 84.70, aft: 110.91 })
  expect scales.locate(Load.at(3, 95)) is none
}

test "a position between two hundredths is inside its range" {
  perfect = Scales { ..scales, tolerance: 0 }
  expect perfect.locate(Load { weight: 3, moment: 100 })
    == some(Span { forward: 33.33, aft: 33.34 })
  expect perfect.locate(Load { weight: -3, moment: 100 })
    == some(Span { forward: -33.34, aft: -33.33 })
  expect perfect.locate(Load { weight: 4, moment: 100 }) == some(Span { forward: 25, aft: 25 })
}

test "between the axles, the ends come from the scales erring in opposite ways" {
  // The ends are 1,780 / 21 = 84.762 and 2,220 / 19 = 116.842.
  taildragger = Scales { single_arm: 240, main_arm: 10, tolerance: 1 }
  expect taildragger.locate(Load.at(20, 100)) == some(Span { forward: 84.76, aft: 116.85 })
}

// Each error is a share of the tolerance, in halves, so that the extremes come up often.
type Halves = Int where -2 <= it <= 2

test "the range holds the true position, on any scales and however they err" (
  axles: (Arm, Arm),
  half_tolerance: u8,
  parts: [(i16, Arm); 2],
  errors: [Halves; 3],
) {
  if axles.0 == axles.1 { return }
  half = Figure.units(half_tolerance)
  drawn = Scales { single_arm: axles.0, main_arm: axles.1, tolerance: half * 2 }
  truth = Load.at(Figure(parts[0].0), parts[0].1).plus(Load.at(Figure(parts[1].0), parts[1].1))
  measured = truth
    .plus(Load.at(half * errors[0], axles.0))
    .plus(Load.at(half * (errors[1] + errors[2]), axles.1))

  if drawn.locate(measured) is some(span) {
    (one_end, other_end) = (times(truth.weight, span.forward), times(truth.weight, span.aft))
    expect min(one_end, other_end) <= truth.moment <= max(one_end, other_end)
  } else {
    expect measured.weight.abs() <= half * 6
  }
}
