import ./caddie { hole_out }
import ./words { commentary }

test "a throw moves the lie, costs a stroke and goes in the notebook" {
  var game = Game(1)
  game.throw(2, Release { power: 40 })
  game.throw(0, Release { power: 20 })
  expect game.strokes == 2 and game.notebook.map(flight => flight.disc) == [2, 0]
  expect game.notebook[0].start() == tee
  expect game.notebook[1].start() == game.notebook[0].end().spot
  expect game.lie == game.notebook[1].end().spot
}

test "moves out of turn, and discs that aren't there, are refused" {
  var game = Game(1)
  expect game.throw(3, Release { power: 40 }) fails Refusal.not_in_bag
  expect game.trade(0, 3) fails Refusal.no_trade_is_due
  hole_out(edit game)
  offer = game.offers[0]
  expect game.throw(0, Release { power: 40 }) fails Refusal.trade_is_due
  expect game.trade(0, 1) fails Refusal.not_on_offer
  expect game.trade(offer, offer) fails Refusal.not_in_bag
  game.trade(1, offer)
  expect game.bag == [0, offer, 2] and game.hole.name == "Crooked Elbow"
}

test "a throw into Heron Pond resumes from its near shore, two strokes on" {
  var game = Game { ..Game(1), hole: Hole(1, 2) }
  game.throw(0, Release { power: 50 })
  expect game.notebook[0].end().touch == :water and game.strokes == 2
  expect 2000 < game.lie.y < 2600
  expect not is_wet(game.hole.pools, game.lie)
  expect game.hole.is_near_water(game.lie.vector(), 0.015)
}

test "a penalty comes just when the disc is seen to sink, with any disc on any hole" {
  set_time_limit(120s)
  var splash_count = 0
  for index in 0..48 {
    disc = index % 16
    start = Game { ..Game(1), hole: Hole(1, index), bag: [disc, (disc + 1) % 16, (disc + 2) % 16] }
    for aim in [-15, 0, 15] {
      for tilt in [-40, 0, 40] {
        var game = copy start
        for power in [45, 30, 100] {
          if game.is_trade_due() { break }
          before = game.strokes
          game.throw(disc, Release { aim, power, tilt })
          flight = game.notebook[game.notebook.size - 1]
          has_sunk = flight.end().touch == :water
          expect flight.end().height == 0 or flight.end().touch == :basket
          expect has_sunk == flight.path.any(
            frame => frame.touch is :ground | :water and is_wet(game.hole.pools, frame.spot)
          )
          expect game.strokes - before == if has_sunk { 2 } else { 1 }
          expect commentary(game).starts_with("Splash!") == has_sunk
          if has_sunk { splash_count += 1 }
        }
      }
    }
  }

  expect splash_count > 100
}

test "a whole round can be played in about par, and the next begins with the same bag" {
  set_time_limit(120s)
  var game = Game(each(1, 2, 3))
  for _ in 0..9 {
    hole_out(edit game)
    expect Set.of(game.offers + game.bag).size == 6
    game.trade(game.bag[0], game.offers[0])
  }

  expect game.scores.size == 9 and 20 <= game.scores.sum() <= 35
  expect game.hole.name == "First Light" and game.notebook.size >= 20
}
