import ./seed { Kind }
import ./spot { Point }

const first_mountain = Mountain(1)

fn seed_at(x: Int, y: Int, food: Int = 2, kind: Kind = :light) -> Seed {
  Seed { parent: 0, kind, food, hue: 0, fell: 1, spot: Spot { x, y } }
}

// In the second year, it's mild enough from 31 meters up to 231.
fn fates(seeds: [Seed], standing: [Spot] = [], year: Int = 2) -> List<Fate> {
  decide(seeds, standing, first_mountain, Weather { year, swing: 0, wind: Point(0.0, 0.0) })
}

expect fates([]) == []

test "of two crowded seedlings, the one with more food blooms" {
  (weak, strong) = (seed_at(0, 100, food: 2), seed_at(12, 100, food: 3))
  expect fates([weak, strong]) == [:crowded_out, :blooms]
  expect fates([strong, weak]) == [:blooms, :crowded_out]
  expect fates([weak, seed_at(13, 100, food: 3)]) == [:blooms, :blooms]
}

test "a tie goes to the seed that fell first" {
  expect fates(List.filled(3, seed_at(0, 100))) == [:blooms, :crowded_out, :crowded_out]
}

test "a seed under a grown plant sleeps, and doesn't compete" {
  seeds = [seed_at(0, 100, food: 9), seed_at(10, 100, food: 1)]
  expect fates(seeds, standing: [Spot { x: -5, y: 100 }]) == [:sleeps(:room), :blooms]
}

test "a light seed tries for five springs, and a heavy one for three" {
  seeds = [seed_at(0, 20), seed_at(0, 20, kind: :heavy)]
  expect fates(seeds, year: 3) == [:sleeps(:coolness), :sleeps(:coolness)]
  expect fates(seeds, year: 4) == [:sleeps(:coolness), :dies(:coolness)]
  expect fates(seeds, year: 5)[0] == :sleeps(:coolness)
  expect fates(seeds, year: 6)[0] == :dies(:coolness)
}

test "a seed that's in the tarn or off the mountain dies at once" {
  tarn = first_mountain.tarn[0].center.spot()
  expect fates([seed_at(tarn.x, tarn.y), seed_at(900, 900)]) == [:dies(:land), :dies(:land)]
}
