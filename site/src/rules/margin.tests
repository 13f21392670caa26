const hangar_scales = Scales { single_arm: -10, main_arm: 60, tolerance: 1 }

fn with_fuel(fuel_tolerance: Weight) -> Margin {
  Margin { scales: hangar_scales, fuel_arm: 46, fuel_tolerance }
}

test "the fuel may be off by its whole tolerance, and no more" {
  expect with_fuel(2.54).fuel_needed(Load { weight: 5, moment: 232 }) == some(2.54)
  expect with_fuel(2.54).fuel_needed(Load { weight: -5, moment: -232 }) == some(-2.54)
  expect with_fuel(2.53).fuel_needed(Load { weight: 5, moment: 232 }) is none
}

test "one wheel can't have more fuel while another has less" {
  expect with_fuel(11).fuel_needed(hangar_scales.load_of(1.71, 2)) == some(3.55)
  expect with_fuel(11).fuel_needed(hangar_scales.load_of(1.71, -2.96)) is none
}

// These are all in hundredths. With so few stations, the fuel is often right over an axle.
type Station = Int where -4 <= it <= 4
type Little = Int where 0 <= it <= 12
type Share = Int where -20 <= it <= 20

test "the amount needed is the first that works, trying each outward from zero" (
  arms: [Station; 3],
  tolerances: (Little, Little),
  shares: [Share; 3],
  odd_moment: Station,
) {
  [single, mains, tank] = arms
  if single == mains { return }
  (allowance, most) = (tolerances.0 / 2, tolerances.1)
  weight = shares[0] / 4 + shares[1] / 2 + shares[2]
  moment = shares[0] / 4 * single + shares[1] / 2 * mains + shares[2] * tank + odd_moment

  amounts = List.filled_by(2 * most + 1, i => Int(i) - most).sorted_by(more => more.abs())
  expected = amounts.first_where(more => {
    // Each share is multiplied by the wheelbase.
    on_single = (weight - more) * mains - (moment - more * tank)
    on_mains = (weight - more) * (mains - single) - on_single
    max(2 * on_single.abs(), on_mains.abs()) <= 2 * allowance * (mains - single).abs()
  })

  drawn = Margin {
    scales: Scales {
      single_arm: Figure.units(single),
      main_arm: Figure.units(mains),
      tolerance: Figure.units(allowance),
    },
    fuel_arm: Figure.units(tank),
    fuel_tolerance: Figure.units(most),
  }

  load = Load { weight: Figure.units(weight), moment: Product.units(moment) }
  expect drawn.fuel_needed(load)?.units == expected
}

test "the range widens with the fuel's tolerance, until the weight could be nothing" {
  // The ends are 1,716 / 23 = 74.609 with 6 lb less fuel, and 944 / 5 with 6 lb more.
  expect with_fuel(6).locate(Load.at(14, 95)) == some(Span { forward: 74.60, aft: 188.80 })
  expect with_fuel(6).locate(Load.at(-14, 95)) == some(Span { forward: 74.60, aft: 188.80 })
  expect with_fuel(0).locate(Load.at(14, 95)) == hangar_scales.locate(Load.at(14, 95))
  expect with_fuel(10.99).locate(Load.at(14, 95)) is not none
  expect with_fuel(11).locate(Load.at(14, 95)) is none
  expect with_fuel(100).locate(Load.at(14, 95)) is none
}
