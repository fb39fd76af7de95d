// Which sleeper is being read. Seeds lie under flowers, and just where a player wants to aim, so
// a tap can't do both jobs. While one is being read, the pointer and the arrow keys only choose.
import ./atlas
import ./game
import ./rules/forecast { Prospect }
import ./rules/seed { Seed }
import ./rules/spot { Point }
import ./rules/verdicts { Verdict }

// Its place among the sleepers.
var chosen: Int? = none

pub live can_open = game.can_play and not atlas.is_open and not game.now.sleeping.is_empty()
pub live sleeper = if @can_open and @chosen is some(place) { sleeper_at(place) } else { none }
pub live is_open = @sleeper is not none
live places = List.filled_by(game.now.sleeping.size, place => place)

fn sleeper_at(place: Int) -> (Seed, Prospect, Verdict?)? {
  (try game.now.sleeping.get(place), game.prospects[place], game.verdicts[place])
}

task follow_the_game {
  restart on @can_open, game.now.sleeping

  close()
}

// Begins with the seed whose chance is soonest.
pub fn open() {
  @chosen = @places.min_by(place => game.prospects[place].rank())
}

pub fn close() { @chosen = none }

pub fn toggle() {
  if @is_open { close() } else { open() }
}

pub fn choose_near(point: Point) {
  @chosen = @places.min_by(place => game.now.sleeping[place].spot.point().distance(point))
}

// Goes on to the next seed that's this way, which may share its spot. It wraps round.
pub fn step(right: Int, up: Int) {
  in_line = @places.sorted_by(place => {
    spot = game.now.sleeping[place].spot
    if up == 0 { (spot.x, spot.y) } else { (spot.y, spot.x) }
  })

  from = in_line.find(@chosen else return) else return
  @chosen = in_line[(from + right + up).floor_mod(in_line.size)]
}
