expect Spot { x: 0, y: 300 }.height() == 300
expect Spot { x: -500, y: 300 }.height() == 250

test "spots crowd each other when they're less than 13 meters apart" {
  here = Spot { x: 10, y: 10 }
  expect here.crowds(here) and here.crowds(Spot { x: 1, y: 19 })
  expect not here.crowds(Spot { x: 15, y: -2 })
}

test "bearings run clockwise from uphill" {
  expect Point.toward(0.0, 10.0).spot() == Spot { x: 0, y: 10 }
  expect Point.toward(90.0, 10.0).spot() == Spot { x: 10, y: 0 }
  expect Point(-3.0, 3.0).bearing().is_near(-45.0, 0.001)
}
