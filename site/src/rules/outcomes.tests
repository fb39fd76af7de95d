import ./mountain { MountainNumber }
import ./players { Choices }

test "in any game, a throw's outcomes are what the next autumn holds of that head's new seeds" (
  number: MountainNumber,
  choices: Choices,
) {
  set_time_limit(120s)
  var now = Meadow(number)
  for choice in choices {
    aim = players.chosen_move(now, choice) else break
    turn = now.pass_year(aim)
    thrown = turn.seeds.filter(seed => seed.parent == aim.head and seed.fell == now.year - 1)
    prospects = forecast.of_sleepers(now)
    bloomed = now.plants.count(plant => plant.seed is some(seed) and thrown.has(seed))
    asleep = List.filled_by(prospects.size, i => i).filter(i => thrown.has(now.sleeping[i]))
    hopeful = asleep.count(i => prospects[i] is :chance(_))
    lost = thrown.count(seed => now.mountain.ground(seed.spot) is :water | :beyond)
    crowded_out = aim.throw.kind.count - bloomed - asleep.size - lost
    found = of_throw(now, turn, aim.head)
    expect Outcome.all.map(outcome => found.count(other => other == outcome))
      == [bloomed, crowded_out, hopeful, asleep.size - hopeful, lost]
  }
}
