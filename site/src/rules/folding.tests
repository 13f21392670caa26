import ./load { Figure }

// The lines are named a, b, c and so on, and each is 10 further aft than the one before.
fn lines_weighing(weights: [Figure]) -> List<Line> {
  List.filled_by(weights.size, i => {
    arm = Figure.units(1000 * (i + 1))
    Line {
      name: "{Char(u8(97 + i))}",
      change: if weights[i] < 0 { :removed } else { :installed },
      arm,
      load: Load.at(weights[i], arm),
      date: none,
      note: "",
      changed_from: none,
    }
  })
}

fn outline(weights: [Figure], limit: Weight) -> Text {
  fold(lines_weighing(weights), limit)
    .map(portion => match portion {
      :single(line) => copy line.name
      :folded(lines) => "({lines.map(line => line.name).join("")})"
    })
    .join(" ")
}

test "the small lines stand where the last of them stood" {
  expect outline([0.5, 20, -0.5, 30], 1) == "b (ac) d"
  expect outline([0.5, 0.5, 20], 1) == "(ab) c"
  expect outline([20, 0.5, 30, 0.5], 1) == "a c (bd)"
}

test "a line is small up to the limit itself, whatever its sign" {
  expect outline([1, -1, 1.01, -1.01, 0], 1) == "c d (abe)"
}

test "a small line with no other to join stays as it is" {
  expect outline([20, 0.5, 30], 1) == "a b c"
  expect outline([], 1) == ""
}

test "a limit of zero folds nothing, not even lines that weigh nothing" {
  expect outline([0, 0, 0.01], 0) == "a b c"
}

test "lines whose weights cancel out keep their moment" {
  expect fold(lines_weighing([-0.5, 0.5]), 1).map(portion => portion.load())
    == [Load { weight: 0, moment: 5 }]
}
