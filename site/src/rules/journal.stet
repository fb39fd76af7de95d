// A game is saved as the moves that were made. Nothing else is left to chance, so playing them
// again gives the same meadow, and no saved text can make one that breaks the rules.
import json { Json }
import ./autumn { Aim }
import ./meadow { Meadow, Turn }
import ./mountain { MountainNumber }

// There's a move for each year, which is none if there was no head to aim.
pub data Journal { mountain: MountainNumber = 1, moves: List<Aim?> = [] }
pub Journal is Json

pub data Replay { journal: Journal, meadow: Meadow, last_turn: Turn = Turn {} }

// Plays the moves up to the first that the rules refuse, and keeps a journal of just those.
pub fn Journal.replay(self) -> Replay {
  claim terminates
  claim result.journal.mountain == @mountain and result.meadow.mountain.number == @mountain

  // It keeps the first moves, with a year for each, and stops only at one that can't be played.
  spec kept = result.journal.moves.size
  claim kept <= @moves.size and result.journal.moves == @moves[..kept]
  claim result.meadow.year == kept + 1
  claim if kept < @moves.size {
    not result.meadow.has_living_seed() or not result.meadow.allows(@moves[kept])
  }

  var replay = Replay { journal: Journal { mountain: @mountain }, meadow: Meadow(@mountain) }
  for move in @moves {
    turn = replay.meadow.pass_year(move) catch _ { break }
    replay.last_turn = turn
    replay.journal.moves.push(move)
  }

  replay
}
