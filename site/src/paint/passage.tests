import ../rules/autumn { Aim }
import ../rules/flight { Throw }
import ../rules/seed { Kind }

test "a seed is seen to fly from its parent's head to the spot where it lies" {
  var after = Meadow(1)
  turn = after.pass_year(Aim {
    head: 0,
    throw: Throw { kind: each(Kind.light, Kind.heavy), tilt: -10, burst: 80 },
  })

  for flight in turn.flights {
    expect place_at(flight.path, 0.0) == Point(0.0, 110.0)
    expect place_at(flight.path, 1000.0).distance(flight.seed.spot.point()) < 1.0
  }
}
