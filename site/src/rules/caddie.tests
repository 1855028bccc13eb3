// A player for the tests, who tries throws on a copy of the game and picks the best.
import ./disc { DiscId }
import ./game { Game }
import ./physics { Release }

pub fn best_throw(game: Game, disc: DiscId) -> Release {
  is_near = game.hole.to_basket(game.lie).length() < 14.0
  var releases = List<Release>()
  for step in 1..=10 {
    for aim in [0, -6, 6, -20, 20] {
      releases.push(Release { aim, power: step * (if is_near { 3 } else { 10 }) })
    }
  }

  releases.min_by(release => cost_of(game, disc, release)) else panic("there are releases")
}

// What's left to the basket, in centimeters, where a stroke counts as 30 meters.
fn cost_of(take game: Game, disc: DiscId, release: Release) -> Int {
  game.throw(disc, release) catch _ { panic("the throw was refused") }
  if game.is_trade_due() { return 0 }
  game.strokes * 3000 + (game.hole.to_basket(game.lie).length() * 100.0).to_int_clamped()
}

// Plays the rest of the hole with the first disc in the bag.
pub fn hole_out(edit game: Game) {
  disc = game.bag[0]
  while not game.is_trade_due() {
    if game.strokes > 12 { panic("the caddie is stuck") }
    game.throw(disc, best_throw(game, disc))
  }
}
