// A saved game is just its seed and its moves. It's restored by playing them again, so no save can
// hold a fourth disc, a changed quality or a path that no throw takes.
import json { Json }
import ./disc { DiscId }
import ./game { Game }
import ./physics { Release }

pub type Move = throw(disc: DiscId, release: Release) | trade(given: DiscId, taken: DiscId)

pub data Journal { seed: Int, moves: List<Move> = [] }
pub Journal is Json

// The first move that the rules refuse is struck out, along with all that follow it.
pub fn Journal.replay(edit self) -> Game {
  var game = Game(@seed), played = 0
  for move in @moves {
    play(edit game, move) catch _ { break }
    played += 1
  }

  @moves.truncate(played)
  game
}

pub fn play(edit game: Game, move: Move) {
  match move {
    :throw(disc, release) => game.throw(disc, release)
    :trade(given, taken) => game.trade(given, taken)
  }
}
