// Two whole games as the first release saved them, and the meadow that it made of each, year by
// year. A save is only its moves, so if one of these fails, a change has altered the meadows that
// players already have. Don't record them again to get it to pass.
import crc { crc32 }
import json
import random
import ./autumn { Aim }
import ./flight { Throw }
import ./journal { Journal }
import ./meadow { Meadow }
import ./seed { Seed }

// This reaches the summit in year 20, and goes on to year 30.
pub const past_the_summit: Str = embed "saves/past_the_summit.json"

// This ends with four years of waiting for seeds that never wake.
pub const died_out: Str = embed "saves/died_out.json"

const years_past_the_summit: Str = embed "saves/past_the_summit.txt"
const years_died_out: Str = embed "saves/died_out.txt"

pub fn meadow_of(save: Str) -> Meadow { json.decode<Journal>(save).replay().meadow }

test "an old save gives the same plants and seeds as it always did, in every year" {
  (save, years) = each((past_the_summit, years_past_the_summit), (died_out, years_died_out))
  saved = json.decode<Journal>(save)
  var meadow = Meadow(saved.mountain)
  expect saved.moves.size == years.lines().size
  for i, line in years.lines() {
    _ = meadow.pass_year(saved.moves[i])
    expect census(meadow) == line
  }

  expect meadow_of(save) == meadow
}

test "a game is still written as it was in an old save" {
  save = each(past_the_summit, died_out)
  expect json.encode(json.decode<Journal>(save).replay().journal) == save.replace("\n", "")
}

// The two saves see little of two mountains, so this also throws every way on a hundred more.
test "the same throws on a hundred other mountains give what they always did" {
  set_time_limit(120s)
  games = List.filled_by(100, i => play_at_random(2 + 100 * i))
  expect crc32(0, games.join("\n")) == 0x6d69629b
}

// Returns each year's census. Most throws go up the slope, which keeps the game going.
fn play_at_random(number: Int) -> Text {
  var dice = random.new(number), meadow = Meadow(number), years = ""
  while meadow.has_living_seed() and meadow.year < 20 {
    widest = if dice.chance(0.25) { 180 } else { 40 }
    throw = Throw {
      kind: if dice.chance(0.7) { :light } else { :heavy },
      tilt: dice.between(-widest, widest),
      burst: dice.between(10, 100),
    }

    _ = meadow.pass_year(meadow.highest_flower().map(head => Aim { head, throw }))
    years.add("{census(meadow)}\n")
  }

  years
}

// The checksum covers all that's known of every plant and every sleeping seed.
fn census(meadow: Meadow) -> Text {
  plants = meadow.plants.map(plant => {
    "{plant.first_year} {plant.last_year} {plant.seed.map(describe) else "first"}"
  })

  checksum = crc32(0, (plants + meadow.sleeping.map(describe)).join("\n"))
  counts = "{meadow.plants.size} plants, {meadow.flowers().size} in flower"
  "Year {meadow.year}: {counts}, {meadow.sleeping.size} asleep, {Int(checksum).hex(8)}"
}

fn describe(seed: Seed) -> Text {
  "{seed.parent} {seed.kind.name} {seed.food} {seed.hue} {seed.fell} {seed.spot.x} {seed.spot.y}"
}
