// Moves in the box with seed 1, named for what they do or for where they leave the player.
import ./disc { DiscId, disc_count }
import ./game { Game }
import ./hole { hole_number, round_number, tee }
import ./journal { Move, play }
import ./physics { Release }

pub fn game_after(moves: [Move]) -> Game {
  var game = Game(1)
  for move in moves { play(edit game, move) }
  game
}

pub fn disc_named(name: Str) -> DiscId {
  game = Game(1)
  for disc in 0..disc_count {
    if game.looks(disc).name() == name { return disc }
  }

  panic("no disc has that name")
}

pub fn try_of(name: Str) -> Move { :try_out(disc_named(name), Release { power: 80 }) }
pub fn trade_of(given: Str, taken: Str) -> Move { :trade(disc_named(given), disc_named(taken)) }

// The rules never allow this while both of its discs are in the bag, as they are at the start.
pub const refused_trade = Move.trade(1, 2)

// These are thrown with Lemon Rocket from the first tee. The first is what Throw does if nothing is
// set, and leaves 17 m. The second leaves 3 m, and the third lands in the pond.
pub const straight_drive = Move.throw(0, Release { power: 70 })
pub const birdie_drive = Move.throw(0, Release { aim: 20, power: 70 })
pub const splash = Move.throw(0, Release { aim: 34, power: 50 })

// The first hole in two. Then Blush Bolt, Toffee Crown and Sky Turtle are on offer.
pub const birdie_putt = Move.throw(0, Release { power: 6 })
pub const birdie: List<Move> = [birdie_drive, birdie_putt]

// The first hole in two throws and a penalty.
pub const par_with_a_splash: List<Move> = [splash, :throw(0, Release { aim: 13, power: 54 })]

// These leave a putt of two meters on the first hole.
pub const to_the_green: List<Move> = [straight_drive, :throw(0, Release { power: 35, tilt: 20 })]

// Each hole of a round, with its trade. If a change stops these from replaying, that change spoils
// people's saved games too.
const holes: List<List<Move>> = [
  [birdie_drive, birdie_putt, :trade(0, 9)],
  [
    :throw(9, Release { aim: 6, power: 90 }),
    :throw(9, Release { aim: -6, power: 40 }),
    :trade(9, 15),
  ],
  [:throw(15, Release { power: 80 }), :throw(15, Release { power: 12 }), :trade(15, 10)],
  [
    :throw(10, Release { aim: -6, power: 100 }),
    :throw(10, Release { aim: -6, power: 80 }),
    :throw(10, Release { power: 12 }),
    :trade(10, 11),
  ],
  [
    :throw(11, Release { aim: 6, power: 80 }),
    :throw(11, Release { aim: 6, power: 40 }),
    :throw(11, Release { power: 3 }),
    :trade(11, 6),
  ],
  [
    :throw(6, Release { aim: -20, power: 100 }),
    :throw(6, Release { power: 70 }),
    :throw(6, Release { power: 3 }),
    :trade(6, 7),
  ],
  [:throw(7, Release { power: 90 }), :throw(7, Release { power: 9 }), :trade(7, 3)],
  [
    :throw(3, Release { aim: 6, power: 70 }),
    :throw(3, Release { aim: 6, power: 18 }),
    :trade(3, 9),
  ],
  [
    :throw(9, Release { aim: 6, power: 100 }),
    :throw(9, Release { aim: -20, power: 90 }),
    :throw(9, Release { aim: 6, power: 80 }),
    :throw(9, Release { aim: -6, power: 27 }),
    :trade(9, 13),
  ],
]

// This leaves the player on the first tee of round 2.
pub const full_round: List<Move> = holes.flat_map(moves => moves)

// These stop partway through that round. Holes are counted from 1, as on the sign.
pub fn on_tee(hole: Int) -> List<Move> { holes[..hole - 1].flat_map(moves => moves) }

pub fn on_hole(hole: Int, throws: Int = 1) -> List<Move> {
  on_tee(hole) + holes[hole - 1][..throws]
}

pub fn at_basket(hole: Int) -> List<Move> { on_hole(hole, throws: holes[hole - 1].size - 1) }

test "each position leaves the player where its name says" {
  hole = each(1..=9)
  (start, middle, end) =
    (game_after(on_tee(hole)), game_after(on_hole(hole)), game_after(at_basket(hole)))
  expect [start, middle, end].all(game => hole_number(game.hole_index) == hole)
  expect start.lie == tee and start.strokes == 0
  expect middle.strokes == 1 and not middle.is_trade_due()
  expect end.is_trade_due()
}

expect round_number(game_after(full_round).hole_index) == 2
