// A saved game is just its seed and its moves. It's restored by playing them again, so no save can
// hold a fourth disc, a changed quality or a path that no throw takes.
import json { Json }
import ./disc { DiscId }
import ./game { Game, carries_over, is_undone }
import ./hole { round_number }
import ./physics { Release }

pub type Move =
  | throw(disc: DiscId, release: Release)
  | trade(given: DiscId, taken: DiscId)
  | try_out(disc: DiscId, release: Release)
  | mulligan

pub data Journal {
  seed: Int,
  moves: List<Move> = [],
  // If the player started over, this is the seed of the game that they gave up. All that matters is
  // whether it's there, but it stays a seed because people's saves have it as one.
  replaces: Int? = none,
}

pub Journal is Json

pub fn Journal.started_over(self, seed: Int) -> Journal { Journal { seed, replaces: @seed } }

// Nobody has played this box or asked for it, so nothing is lost if another game takes its place.
pub fn Journal.is_first_deal(self) -> Bool { @moves.is_empty() and @replaces is none }

// The first move that the rules refuse is struck out, along with all that follow it.
pub fn Journal.replay(edit self) -> Game {
  claim @seed == old @seed and (old @moves).starts_with(@moves)
  claim leads_to(@seed, @moves, result)
  claim if game_of(@seed, old @moves) is not none { @moves == old @moves }
  claim if (old @moves).get(@moves.size) is some(struck) { after_move(result, struck) is none }

  var game = Game(@seed), played = 0
  for move in @moves {
    invariant leads_to(@seed, @moves[..played], game)

    play(edit game, move) catch _ { break }
    played += 1
  }

  @moves.truncate(played)
  game
}

pub fn play(edit game: Game, move: Move) {
  claim carries_over(old game, game)
  claim if fails { identical(game, old game) }
  claim match move {
    :throw(disc, release) => succeeds
        == (not (old game).is_trade_due() and (old game).bag.has(disc))
      and if succeeds {
        game.notebook.size == (old game).notebook.size + 1
          and game.notebook.last()?.is_try == false
          and game.notebook.last()?.disc == disc
          and game.notebook.last()?.release == release
      }
    :trade(given, taken) => succeeds == ((old game).bag.has(given) and (old game).offers.has(taken))
      and if succeeds {
        game.bag == (old game).bag.map(disc => if disc == given { taken } else { disc })
      }
    :try_out(disc, release) => succeeds
        == ((old game).tries_left > 0 and ((old game).bag.has(disc) or (old game).offers.has(disc)))
      and if succeeds {
        game.notebook.size == (old game).notebook.size + 1
          and game.notebook.last()?.is_try == true
          and game.notebook.last()?.disc == disc
          and game.notebook.last()?.release == release
          and game.tries_left == (old game).tries_left - 1
      }
    :mulligan => succeeds == (old game).can_take_mulligan()
      and if succeeds {
        game.is_mulligan_spent() and game.strokes == (old game).strokes - 1
      }
  }

  match move {
    :throw(disc, release) => game.throw(disc, release)
    :trade(given, taken) => game.trade(given, taken)
    :try_out(disc, release) => game.try_out(disc, release)
    :mulligan => game.take_mulligan()
  }
}

// The game that comes of making these moves, one by one. It's none if any of them is refused.
pub spec fn game_of(seed: Int, moves: [Move]) -> Game? {
  last = moves.last() else return dealt(seed)
  after_move(try game_of(seed, moves[..moves.size - 1]), last)
}

pub spec fn leads_to(seed: Int, moves: [Move], game: Game) -> Bool {
  identical(game_of(seed, moves), some(game))
}

fn dealt(seed: Int) -> Game? { Game(seed) }

pub fn after_move(take game: Game, move: Move) -> Game? {
  play(edit game, move) catch _ { return none }
  game
}

// However many moves are added to a journal, its game keeps the box and the flights that it had.
pub proof fn later_moves_carry_over(seed: Int, moves: [Move], count: Int) {
  require 0 <= count <= moves.size
  claim if game_of(seed, moves) is some(later) {
    game_of(seed, moves[..count]) is some(earlier) and carries_over(earlier, later)
  }

  if count < moves.size { later_moves_carry_over(seed, moves[..moves.size - 1], count) }
}

// An unspent mulligan can take back any throw that stays out of the basket and the water. The game
// is then just as it was before that throw, but for the notebook and the spent mulligan.
pub proof fn a_mulligan_undoes_one_throw(before: Game, disc: DiscId, release: Release) {
  claim if after_move(before, :throw(disc, release)) is some(thrown) {
    match after_move(thrown, :mulligan) {
      some(after) => is_undone(before, thrown, after) and thrown.strokes == before.strokes + 1
      none =>
        before.is_mulligan_spent() or thrown.is_trade_due() or thrown.strokes == before.strokes + 2
    }
  }
}

// However a journal came about, no two of its mulligans were taken in the same round.
pub proof fn one_mulligan_a_round(seed: Int, moves: [Move], first: Int, second: Int) {
  require 0 <= first < second < moves.size
    and moves[first] == :mulligan
    and moves[second] == :mulligan
  claim if game_of(seed, moves) is not none {
    game_of(seed, moves[..first]) is some(earlier)
      and game_of(seed, moves[..second]) is some(later)
      and round_number(earlier.hole_index) < round_number(later.hole_index)
  }

  mulligan_stays_spent(seed, moves[..second], first)
}

proof fn mulligan_stays_spent(seed: Int, moves: [Move], at: Int) {
  require 0 <= at < moves.size and moves[at] == :mulligan
  claim if game_of(seed, moves) is some(later) {
    game_of(seed, moves[..at]) is some(earlier)
      and earlier.hole_index <= later.hole_index
      and (later.is_mulligan_spent()
        or round_number(earlier.hole_index) < round_number(later.hole_index))
  }

  if at < moves.size - 1 { mulligan_stays_spent(seed, moves[..moves.size - 1], at) }
}
