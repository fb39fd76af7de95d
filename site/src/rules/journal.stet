// A game is saved as the moves that were made. Nothing else is left to chance, so playing them
// again gives the same meadow, and no saved text can make one that breaks the rules.
import json { Json }
import ./autumn { Aim }
import ./meadow { Meadow }
import ./mountain { MountainNumber }
import ./spring { Fate }

// There's a move for each year, which is none if there was no head to aim.
pub data Journal { mountain: MountainNumber = 1, moves: List<Aim?> = [] }
pub Journal is Json

pub data Replay { journal: Journal, meadow: Meadow, last_fates: List<Fate> = [] }

// Plays the moves up to the first that the rules refuse, and keeps a journal of just those.
pub fn Journal.replay(self) -> Replay {
  var replay = Replay { journal: Journal { mountain: @mountain }, meadow: Meadow(@mountain) }
  for move in @moves {
    turn = replay.meadow.pass_year(move) catch _ { break }
    replay.last_fates = turn.fates
    replay.journal.moves.push(move)
  }

  replay
}
