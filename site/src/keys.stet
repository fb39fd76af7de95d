// Playing by keyboard.
import widgets/shortcuts { Command }
import ./atlas
import ./game
import ./lens
import ./reading
import ./rules/flight { Throw }

pub type Action =
  | tilt(Int)
  | strengthen(Int)
  | swap_seeds
  | pick(Int)
  | burst
  | skip
  | map
  | look(Int, Int)
  | read_seeds
  | seek(Int, Int)
  | stop_reading

pub const commands: List<Command<Action>> = [
  Command { id: :tilt(-5), label: "Tilt left", keys: "left" },
  Command { id: :tilt(5), label: "Tilt right", keys: "right" },
  Command { id: :strengthen(5), label: "Stronger burst", keys: "up" },
  Command { id: :strengthen(-5), label: "Gentler burst", keys: "down" },
  Command { id: :swap_seeds, label: "Light or heavy seeds", keys: "s" },
  Command { id: :pick(-1), label: "Previous flower", keys: "p" },
  Command { id: :pick(1), label: "Next flower", keys: "n" },
  Command { id: :burst, label: "Burst", keys: "b" },
  Command { id: :skip, label: "Skip ahead", keys: "escape" },
  Command { id: :map, label: "Open or close the map", keys: "m" },
  Command { id: :read_seeds, label: "Read seeds", keys: "r" },
]

// These take over the arrow keys while a seed is being read.
pub const reading_commands: List<Command<Action>> = [
  Command { id: :seek(-1, 0), label: "Read the next seed to the left", keys: "left" },
  Command { id: :seek(1, 0), label: "Read the next seed to the right", keys: "right" },
  Command { id: :seek(0, 1), label: "Read the next seed up", keys: "up" },
  Command { id: :seek(0, -1), label: "Read the next seed down", keys: "down" },
  Command { id: :stop_reading, label: "Stop reading", keys: "escape" },
]

// These take over the arrow keys while the map is zoomed in.
pub const map_commands: List<Command<Action>> = [
  Command { id: :look(-1, 0), label: "Look left on the zoomed map", keys: "left" },
  Command { id: :look(1, 0), label: "Look right on the zoomed map", keys: "right" },
  Command { id: :look(0, 1), label: "Look up on the zoomed map", keys: "up" },
  Command { id: :look(0, -1), label: "Look down on the zoomed map", keys: "down" },
]

var listener = shortcuts.Listener()

pub fn press(event: KeyEvent) {
  usable = (reading_commands + commands + map_commands).filter(command => applies(command.id))
  if @listener.press(event, usable) is some(chosen) { perform(chosen) }
}

// A slider or a list that has the focus keeps the arrow keys for itself.
pub fn keep_arrows(event: KeyEvent) {
  if event.key.starts_with("Arrow") { event.stop_propagation() }
}

fn applies(chosen: Action) -> Bool {
  match chosen {
    :skip => game.passing is not none
    :map | :pick(_) => game.passing is none
    :look(_, _) => atlas.zoomed is not none
    :read_seeds => reading.can_open
    :seek(_, _) | :stop_reading => reading.is_open
    else => game.can_play and not atlas.is_open
  }
}

fn perform(chosen: Action) {
  throw = game.throw
  match chosen {
    :tilt(step) => game.set_throw(throw.tilted(step))
    :strengthen(step) => game.set_throw(throw.strengthened(step))
    :swap_seeds =>
      game.set_throw(Throw { ..throw, kind: if throw.kind == :light { :heavy } else { :light } })
    :pick(step) if reading.is_open => reading.step(step, 0)
    :pick(step) => if atlas.is_open { atlas.trace_next(step) } else { game.pick_next(step) }
    :burst => game.pass_year()
    :skip => game.finish_year()
    :map => if atlas.is_open { atlas.close() } else { atlas.open() }
    :look(right, up) => lens.look(right, up)
    :read_seeds => reading.toggle()
    :seek(right, up) => reading.step(right, up)
    :stop_reading => reading.close()
  }
}
