// What became of the seeds of the head that was aimed last year.
import ./autumn
import ./forecast { foresee }
import ./meadow { Meadow, Turn }

// How a seed has fared, by the autumn after it was thrown.
pub type Outcome = bloomed | crowded_out | asleep_with_chance | asleep_with_none | lost

// Returns the outcome of each seed that this head let go, in the turn that led to `now`.
pub fn of_throw(now: Meadow, turn: Turn, head: Int) -> List<Outcome> {
  claim result.size == autumn.count_from(head, turn.flights)

  first_thrown = turn.seeds.size - turn.flights.size
  growing = forecast.growing_in(now)
  var found = List<Outcome>()
  for i, flight in turn.flights {
    seed = flight.seed
    if seed.parent != head { continue }
    found.push(match turn.fates[first_thrown + i] {
      :blooms => :bloomed
      :crowded_out => :crowded_out
      :sleeps(_) if foresee(seed.kind, seed.spot, seed.fell, growing, now) is :chance(_) =>
        :asleep_with_chance
      :sleeps(_) => :asleep_with_none
      :dies(_) => :lost
    })
  }

  found
}
