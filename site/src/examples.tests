import ./rules/comparison { compare }
import ./rules/load { Load }

// The expected answers were worked out apart from this program, by trying every combination.
fn solve(example: Job) -> (Load, List<Text>) {
  comparison = compare(example) else panic("an example is incomplete")
  gap = comparison.ledger.unexplained
  found = comparison.suggest(10)
  (gap, found.best.map(offered => offered.items.map(item => item.name).join(" + ")))
}

test "the four-seater has four explanations, and the true one fits best" {
  (gap, explanations) = solve(heavy_four_seater())
  expect gap == Load { weight: 19, moment: 2719.85 }
  expect explanations == [
    "ADF receiver + Extended baggage floor + Oxygen bottle",
    "Loran receiver + Tail ballast + HF radio and coupler",
    "GPS navigator + Extended baggage floor + Oxygen bottle",
    "406 MHz ELT + HF radio and coupler + Extended baggage floor",
  ]
}

test "only the battery's move explains the taildragger" {
  (gap, explanations) = solve(tail_heavy_taildragger())
  expect gap == Load { weight: 1, moment: 2405.35 }
  expect explanations == ["Battery, on the firewall + Battery, behind the baggage"]
}
