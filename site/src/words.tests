import ./rules/seed { Seed }
import ./rules/spot { Spot }

expect [0, 35, -1, -180].map(tilt)
  == ["straight uphill", "35° right", "1° left", "straight downhill"]

expect wind(Point(3.0, 4.0)) == "5 m/s up and right"
expect wind(Point(-2.0, 0.1)) == "2 m/s to the left"
expect wind(Point(-3.0, -4.0)) == "5 m/s down and left"

expect waiting(:next_bloom(9, 1)) == "Nothing is in flower. Next, 1 flower will bloom in year 9."

expect report([:blooms]) == "Of 1 seed last spring: 1 bloomed."

test "the report counts each fate, and names the commonest lack among the sleeping and the dead" {
  fates: List<Fate> = [
    :blooms, :crowded_out, :crowded_out, :sleeps(:soil), :dies(:soil), :dies(:soil), :dies(:soil),
  ]
  expect report(List.filled(3, Fate.sleeps(:warmth)) + fates)
    == "Of 10 seeds last spring: 1 bloomed, 2 got crowded out, 4 slept, 3 died. "
      + "The main bar to sprouting was poor soil."
}

test "a seed that sprouts in its first spring hasn't slept" {
  fallen = Seed { parent: 0, kind: :heavy, food: 7, hue: 0, fell: 1, spot: Spot { x: 30, y: 140 } }
  expect origin(Meadow(1), Plant(fallen, 2, 1)) == "A heavy seed went 50 m"
  expect origin(Meadow(1), Plant(fallen, 4, 1)) == "A heavy seed went 50 m, and slept 2 years"
}
