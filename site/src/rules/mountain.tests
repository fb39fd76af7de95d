test "the first flower stands in deep soil and sun" {
  mountain = Mountain(each(1, 2, 3, 77, 4242, 9999))
  expect mountain.ground(home) == :deep_soil and mountain.light(home) == :sun
}

test "a number always gives the same mountain, and another number another" {
  expect Mountain(5) == Mountain(5)
  expect Mountain(5).stones != Mountain(6).stones
}

test "the ground is what lies there" {
  mountain = Mountain(each(1, 2, 3))
  expect mountain.ground(mountain.tarn[0].center.spot()) == :water
  expect mountain.ground(mountain.stones[0].center.spot()) == :scree
  expect mountain.ground(Spot { x: 0, y: 1201 }) == :beyond
  expect mountain.ground(Spot { x: 700, y: 700 }) == :beyond
  expect mountain.ground(Spot { x: 0, y: -61 }) == :beyond
}

test "a tree casts deep shade, and half shade round that" {
  mountain = Mountain { ..Mountain(1), trees: [Circle { center: Point(0.0, 0.0), radius: 10.0 }] }
  lights = [9, 10, 18, 19].map(x => mountain.light(Spot { x, y: 0 }))
  expect lights == [:deep_shade, :half_shade, :half_shade, :sun]
}
