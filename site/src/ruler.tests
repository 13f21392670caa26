test "the wheels are drawn at their own stations, with the nose to the left" {
  gear = Scales { single_arm: each(-10, 240), main_arm: 60, tolerance: 1 }
  drawn = Ruler(gear)
  expect (drawn.x_of(gear.single_arm), drawn.x_of(60)) == (drawn.single_x, drawn.main_x)
  expect drawn.x_of(50) < drawn.x_of(70)
}

test "the ticks suit inches and millimeters alike" {
  inches = Ruler(Scales { single_arm: -10, main_arm: 60, tolerance: 1 })
  expect inches.ticks() == [-50, 0, 50, 100, 150, 200, 250, 300]
  millimeters = Ruler(Scales { single_arm: 1000, main_arm: 2700, tolerance: 1 })
  expect millimeters.ticks() == [0, 2000, 4000, 6000, 8000]
}
