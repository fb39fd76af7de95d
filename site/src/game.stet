// The game in progress, and everything that a player can do to it.
import storage
import ./paint/passage { Passage }
import ./rules/spring { Fate }
import ./rules/autumn { Aim }
import ./rules/flight { Throw }
import ./rules/forecast
import ./rules/journal { Journal }
import ./rules/meadow { Meadow, Turn }
import ./rules/mountain { MountainNumber }
import ./rules/outcomes { Outcome }
import ./rules/spot { Point }
import ./rules/verdicts

const first_throw = Throw { kind: :light, tilt: 0, burst: 50 }

live saved = storage.slot("journal", Journal {}, on.outside_change: resume())

var history = Journal {}
pub var now = Meadow(1)

// How many meadows have begun, here or in another tab. A new one can have the same mountain and
// year as the one that it replaces, so only this shows that it's new.
pub var beginnings = 0

// The plant whose head is being aimed. There's none when nothing is in flower.
pub var head: Int? = 0
pub var throw = first_throw

// While a year plays out, `now` is still the autumn that it began in.
pub var passing: Passage? = none
pub var seconds_passed = 0.0
pub var last_fates: List<Fate> = []

// What became of each seed of the head that was aimed last year, if one was.
pub var last_throw: List<Outcome> = []

// The year in which the game was saved, if the rules refused a move before that.
pub var year_not_reached: Int? = none
pub live is_save_unreadable = @saved.is_unreadable

pub live can_play = @passing is none and @now.has_living_seed()
pub live weather = @now.weather(@now.year)
pub live next_spring = @now.weather(@now.year + 1)
pub live prospects = forecast.of_sleepers(@now)
pub live verdicts = verdicts.of_sleepers(@now, @prospects)
pub live head_root = @head.map(id => @now.plants[id].spot().point())

task open { resume() }

fn resume() { load(@saved.value) }

pub fn start(number: MountainNumber) {
  load(Journal { mountain: number })
  @saved.set(@history)
}

fn load(record: Journal) {
  replay = record.replay()
  @history = replay.journal
  if @history.moves.is_empty() { @beginnings += 1 }
  @year_not_reached = if @history == record { none } else { record.moves.size + 1 }
  @throw = @history.moves.filter_map(move => move?.throw).last() else first_throw
  enter_autumn(replay.meadow, replay.last_turn)
}

fn enter_autumn(reached: Meadow, turn: Turn) {
  @now = reached
  @last_fates = turn.fates
  @last_throw = match @history.moves.last() {
    some(some(aim)) => outcomes.of_throw(@now, turn, aim.head)
    else => []
  }

  @passing = none
  @head = @now.highest_flower()
}

pub fn set_throw(chosen: Throw) { @throw = chosen }

pub fn aim_at(target: Point) {
  root = @head_root else return
  @throw = Throw.carrying(@throw.kind, target.minus(root))
}

// Picks the nearest flower, and returns false if there's none within reach.
pub fn pick_near(point: Point, reach: F64) -> Bool {
  @head = @now.nearest(@now.flowers(), point, reach) else return false
  true
}

pub fn pick_next(step: Int) {
  @head = @now.next_along(@now.flowers(), @head else return, step)
}

pub fn pass_year() {
  if not @can_play { return }
  var after = copy @now
  move = @head.map(id => Aim { head: id, throw: @throw })
  turn = after.pass_year(move)
  save(move) catch Outdated {} { return }
  @passing = Passage { after, turn }
  @seconds_passed = 0.0
}

type Outdated {}

// A tab that was frozen may have missed another's moves. If so this saves nothing, and the slot
// reports an outside change, which brings the game up to date.
fn save(move: Aim?) {
  (known, longer) = (copy @saved.value, Journal { ..@history, moves: @history.moves + [move] })
  @saved.change(newest => {
    if newest != known { fail Outdated {} }
    newest = copy longer
  })

  @history = longer
  @year_not_reached = none
}

pub fn advance(seconds: F64) {
  film = @passing else return
  @seconds_passed += seconds
  if film.at(@seconds_passed).spring >= 1.0 { finish_year() }
}

pub fn finish_year() {
  if @passing is some(film) { enter_autumn(film.after, film.turn) }
}
