const scales = Scales { single_arm: -10, main_arm: 60, tolerance: 1 }

test "each scale may be off by its whole tolerance, and no more" {
  expect scales.could_hide(scales.load_of(1, 2))
  expect scales.could_hide(scales.load_of(-1, 2))
  expect not scales.could_hide(scales.load_of(1.01, 0))
  expect not scales.could_hide(scales.load_of(0, -2.01))
}

test "a weight that's small enough is refused if its balance is wrong" {
  expect scales.could_hide(Load.at(1, 40))
  expect not scales.could_hide(Load.at(1, 200))
  expect not scales.could_hide(Load { weight: 0, moment: 71 })
}

test "with no tolerance, only an exact match passes" {
  perfect = Scales { ..scales, tolerance: 0 }
  expect perfect.could_hide(Load {})
  expect not perfect.could_hide(Load { moment: 0.0001 })
}

test "moving the datum changes no answer" (hundredths: i8, arm: i8, shift: i16) {
  (weight, by) = (Figure.units(Int(hundredths) * 3), Figure(shift))
  moved = Scales { single_arm: by - 10, main_arm: by + 60, tolerance: 1 }
  expect moved.could_hide(Load.at(weight, Figure(arm) + by))
    == scales.could_hide(Load.at(weight, Figure(arm)))
}

test "a load behind the main wheels lifts the nose" {
  expect scales.shares_of(Load.at(14, 95)) == (-7, 21)
}

test "a load's place is known only as well as the scales allow" {
  // The ends are 1,440 / 17 if every scale reads low, and 1,220 / 11 if they all read high.
  expect scales.locate(Load.at(14, 95)) == some(Span { forward: 84.71, aft: 110.91 })
  expect scales.locate(Load.at(-14, 95)) == some(Span { forward: 84.71, aft: 110.91 })
  expect scales.locate(Load.at(3, 95)) is none
}
