import ./flight { Throw }
import ./players { Uphill }
import ./seed { Kind }

expect of_meadow(Uphill { mountain: 9999, year: 14, burst: 40 }.meadow()) == :last_seed_dies(18)
expect of_meadow(Uphill { mountain: 9999, year: 18, burst: 40 }.meadow()) is none
expect of_meadow(Uphill { mountain: 53, year: 15 }.meadow()) == :next_bloom(17, 2)
expect of_meadow(Uphill { mountain: 32, year: 8 }.meadow()) == :next_bloom(9, 7)
expect of_meadow(Uphill { mountain: 270, year: 16 }.meadow()) == :next_bloom(18, 3)

test "whenever nothing is in flower, the year and the number that are given come true" {
  set_time_limit(120s)
  var blooms = 0, deaths = 0
  for number in 1..=100 {
    var now = Meadow(number), promises = List<Wait>()
    throw = Throw { kind: Kind.all[number % 2], tilt: 0, burst: 100 }
    while now.has_living_seed() and now.year < 30 {
      if now.flowers().is_empty() { promises.push(of_meadow(now) else panic("no promise")) }
      _ = now.pass_year(players.from_highest(now, throw))
      if not now.flowers().is_empty() {
        expect promises.all(promise => promise == :next_bloom(now.year, now.flowers().size))
        blooms += promises.size
        promises.clear()
      }
    }

    expect promises.all(promise => promise == :last_seed_dies(now.year))
    deaths += promises.size
  }

  expect blooms > 0 and deaths > 0
}
