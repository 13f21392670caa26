const full = Fuel { quantity: 40, density: 6, arm: 46 }

test "the fuel's weight is rounded to a hundredth, with halves up" {
  expect Fuel { ..full, quantity: 35, density: 5.975 }.stated()?.weight == some(209.13)
  expect Fuel { ..full, quantity: 1, density: 6.005 }.stated()?.weight == some(6.01)
  expect Fuel { ..full, quantity: 1, density: 6.004 }.stated()?.weight == some(6)
}

test "with no quantity, the other fields are ignored" (fields: Fuel) {
  dry = Fuel { ..fields, quantity: if each(true, false) { none } else { some(0) } }
  expect dry.faults() == [] and dry.stated() is none
}

test "each fault is named" {
  expect Fuel { quantity: 40, tolerance: 1 }.faults() == [:no_density, :no_arm]
  expect Fuel { ..full, density: 0 }.faults() == [:no_density]
  expect Fuel { ..full, tolerance: 240.01 }.faults() == [:lighter_than_tolerance]
  expect Fuel { ..full, tolerance: 240, arm: 0 }.faults() == []
}

test "the fuel may weigh 100,000 and no more, however large its factors are" {
  expect Fuel { ..full, quantity: 200_000, density: 0.5 }.stated()?.weight == some(100_000)
  expect Fuel { ..full, quantity: 200_000.01, density: 0.5 }.faults() == [:too_heavy]

  most = Int.max_value()
  expect Fuel { ..full, quantity: Volume.units(most), density: Density.units(most) }.faults()
    == [:too_heavy]
}
