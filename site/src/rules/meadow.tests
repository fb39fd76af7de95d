import ./flight { Throw }
import ./players { Player }
import ./seed { Kind }

fn uphill(kind: Kind, burst: Int, head: Int = 0) -> Aim {
  Aim { head, throw: Throw { kind, tilt: 0, burst } }
}

test "the aimed head lets go of 24 light seeds or 6 heavy ones, and each other head of two" {
  var meadow = Meadow(1)
  expect meadow.pass_year(uphill(:heavy, 60)).flights.size == 6
  others = meadow.flowers().filter(id => id != 0)
  parents = meadow.pass_year(uphill(:light, 60)).flights.map(flight => flight.seed.parent)
  expect not others.is_empty() and parents == List.filled(24, 0) + others.flat_map(id => [id, id])
}

test "only a ripe head can be burst, and one has to be" {
  var meadow = Meadow(1)
  expect meadow.pass_year(uphill(:light, 50, head: each(-1, 1))) fails Refusal.not_ripe
  expect meadow.pass_year(none) fails Refusal.not_ripe
  for _ in 0..3 { _ = meadow.pass_year(uphill(:light, 40)) }
  expect meadow.pass_year(uphill(:light, 40)) fails Refusal.not_ripe
}

test "seeds that are thrown into the snow sleep until the warmth reaches them" {
  var meadow = Meadow(1)
  for _ in 0..3 { _ = meadow.pass_year(uphill(:light, 100)) }
  expect meadow.plants.any(plant => plant.seed?.fell == 1 and plant.first_year == 4)
}

test "a meadow that has died out can't go on" {
  var meadow = Player.contrary.play(each(1, 2, 3))
  expect meadow.flowers().is_empty() and meadow.sleeping.is_empty() and meadow.arrival() is none
  expect meadow.pass_year(none) fails Refusal.died_out
}

test "in a whole game, no flower is ever crowded or too warm" {
  meadow = Player.careful.play(each(1, 2))
  for year in 1..=meadow.year {
    spots = meadow.flowers_in(year).map(id => meadow.plants[id].spot())
    expect spots.all(spot => spots.count(other => other.crowds(spot)) == 1)
    expect spots.all(spot => meadow.weather(year).temperature(spot) <= 1000)
  }
}

test "care gets a meadow to the summit, and throwing blindly uphill doesn't" {
  number = each(1..=6)
  expect Player.careful.play(number).arrival() is some(19 | 20)
  expect not Player.careless.play(number).has_living_seed()
}
