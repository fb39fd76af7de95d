import ./players { Player }
import ./saves

expect ancestry(Meadow(1), 0) == [0]

test "a plant's heirs are the flowers that trace back through it" {
  meadow = Player.careful.play(1)
  for year in [1, 2, 9, meadow.year] {
    lines = meadow.flowers_in(year).map(id => ancestry(meadow, id))
    expected = List.filled_by(meadow.plants.size, id => lines.count(line => line.has(id)))
    expect Family(meadow, year).heirs == expected
  }
}

test "a meadow that has died out is traced from its last flowers" {
  meadow = Player.careless.play(1)
  family = Family(meadow, meadow.year)
  expect family.year == meadow.plants.map(plant => plant.last_year).max()
  expect family.heirs[0] == family.flowers.size > 0
}

test "long after the summit, every flower is still traced to the first" {
  meadow = saves.meadow_of(saves.past_the_summit)
  family = Family(meadow, 30)
  expect family.flowers.size == 135 and family.flowers.last() == 705
  expect family.heirs[0] == 135
}
