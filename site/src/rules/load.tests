test "a moment keeps every decimal place" {
  expect Load.at(12.35, -7.01) == Load { weight: 12.35, moment: -86.5735 }
}

test "two loads balance nearer the heavier one" {
  expect Load.at(30, 10).plus(Load.at(10, 50)).arm() == some(20)
}

test "weight that's taken out has the arm that it was taken from" {
  expect Load {}.minus(Load.at(8, 95.5)).arm() == some(95.5)
  expect Load {}.minus(Load.at(8, -20)).arm() == some(-20)
}

test "a move has a moment, but no weight and no arm" {
  moved = Load.at(20, 100).minus(Load.at(20, -5))
  expect moved == Load { weight: 0, moment: 2100 }
  expect moved.arm() is none
}

test "an arm is rounded to the nearest hundredth on both sides of the datum" {
  expect divide(20, 3) == 6.67
  expect divide(-20, 3) == -6.67
  expect divide(10, -3) == -3.33
}
