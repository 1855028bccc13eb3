import ./caddie { hole_out }
import ./journal { Move, play }
import ./positions {
  birdie, birdie_drive, birdie_putt, game_after, par_with_a_splash, splash, straight_drive,
}
import ./words { commentary, mulligan_status, result_of }

test "a throw moves the lie, costs a stroke and goes in the notebook" {
  var game = Game(1)
  game.throw(2, Release { power: 40 })
  game.throw(0, Release { power: 20 })
  expect game.strokes == 2 and game.notebook.map(flight => flight.disc) == [2, 0]
  expect game.notebook[0].start() == tee
  expect game.notebook[1].start() == game.notebook[0].end().spot
  expect game.lie == game.notebook[1].end().spot
}

test "moves out of turn, and discs that aren't there, are refused" {
  var game = Game(1)
  expect game.throw(3, Release { power: 40 }) fails Refusal.not_in_bag
  expect game.trade(0, 3) fails Refusal.no_trade_is_due
  hole_out(edit game)
  offer = game.offers[0]
  expect game.throw(0, Release { power: 40 }) fails Refusal.trade_is_due
  expect game.trade(0, 1) fails Refusal.not_on_offer
  expect game.trade(offer, offer) fails Refusal.not_in_bag
  game.trade(1, offer)
  expect game.bag == [0, offer, 2] and game.hole.name == "Crooked Elbow"
}

test "a throw into Heron Pond resumes from its near shore, two strokes on" {
  var game = Game { ..Game(1), hole: Hole(1, 2) }
  game.throw(0, Release { power: 50 })
  expect game.notebook[0].end().touch == :water and game.strokes == 2
  expect 2000 < game.lie.y < 2600
  expect not is_wet(game.hole.pools, game.lie)
  expect game.hole.is_near_water(game.lie.vector(), 0.015)
}

test "a penalty comes just when the disc is seen to sink, with any disc on any hole" {
  set_time_limit(120s)
  var splash_count = 0
  for index in 0..48 {
    disc = index % 16
    start = Game { ..Game(1), hole: Hole(1, index), bag: [disc, (disc + 1) % 16, (disc + 2) % 16] }
    for aim in [-15, 0, 15] {
      for tilt in [-40, 0, 40] {
        var game = copy start
        for power in [45, 30, 100] {
          if game.is_trade_due() { break }
          before = game.strokes
          game.throw(disc, Release { aim, power, tilt })
          flight = game.notebook[game.notebook.size - 1]
          has_sunk = flight.end().touch == :water
          expect flight.end().height == 0 or flight.end().touch == :basket
          expect has_sunk == flight.path.any(
            frame => frame.touch is :ground | :water and is_wet(game.hole.pools, frame.spot)
          )
          expect game.strokes - before == if has_sunk { 2 } else { 1 }
          expect commentary(game).starts_with("Splash!") == has_sunk
          expect (mulligan_status(game) == "1 left, not for water") == has_sunk
          if has_sunk { splash_count += 1 }
        }
      }
    }
  }

  expect splash_count > 100
}

test "a whole round can be played in about par, and the next begins with the same bag" {
  set_time_limit(120s)
  var game = Game(each(1, 2, 3))
  for _ in 0..9 {
    hole_out(edit game)
    expect Set.of(game.offers + game.bag).size == 6
    game.trade(game.bag[0], game.offers[0])
  }

  expect game.scores.size == 9 and 20 <= game.scores.sum() <= 35
  expect game.hole.name == "First Light" and game.notebook.size >= 20
}

test "a birdie earns three tries, of any disc in the bag or on offer" {
  var game = game_after(birdie)
  expect game.tries_left == 3
  game.try_out(game.offers[1], Release { power: 80 })
  game.try_out(1, Release { power: 100, tilt: -10 })
  game.try_out(0, Release { aim: -90, power: 70 })
  expect game.notebook.map(flight => flight.is_try) == [false, false, true, true, true]
  expect game.notebook[2..].map(result_of)
    == ["65 m, ended 3 m left", "82 m, ended 12 m left", "55 m, ended 16 m left"]
  expect game.try_out(0, Release { power: 80 }) fails Refusal.no_tries_left
  expect game.throw(0, Release { power: 80 }) fails Refusal.trade_is_due
  expect game.scores == [2] and game.bag == [0, 1, 2] and game.offers == game_after(birdie).offers
}

test "a penalty counts against the third try" {
  game = game_after(par_with_a_splash)
  expect game.notebook.map(flight => flight.end().touch) == [:water, :basket]
  expect game.strokes == 3 and game.tries_left == 2
}

test "there are no tries away from the lost box, or of a disc that isn't there" {
  var game = Game(1)
  expect game.try_out(0, Release { power: 80 }) fails Refusal.no_tries_left
  game = game_after(birdie)
  expect game.try_out(3, Release { power: 80 }) fails Refusal.not_at_box
  game.trade(0, game.offers[0])
  expect game.try_out(1, Release { power: 80 }) fails Refusal.no_tries_left
}

test "a round with tries goes just as one without, and unused ones lapse" {
  set_time_limit(120s)
  var plain = Game(2), scouted = Game(2), allowances = Set<Int>()
  for index in 0..10 {
    // The caddie would beat par every time, so some holes begin with wasted strokes.
    for _ in 0..index % 3 {
      plain.throw(plain.bag[0], Release { power: 1 })
      scouted.throw(scouted.bag[0], Release { power: 1 })
    }

    hole_out(edit plain)
    hole_out(edit scouted)
    earned = if plain.scores[index] < plain.hole.par { 3 } else { 2 }
    allowances.add(earned)
    var taken = 0
    for _ in 0..index % 5 {
      scouted.try_out(scouted.offers[1], Release { power: 90 }) catch _ { continue }
      taken += 1
    }

    expect taken == min(index % 5, earned) and scouted.tries_left == earned - taken
    plain.trade(plain.bag[0], plain.offers[0])
    scouted.trade(scouted.bag[0], scouted.offers[0])
    expect Game { ..scouted, notebook: scouted.notebook.filter(flight => not flight.is_try) }
      == plain
  }

  expect allowances.size == 2
}

test "a mulligan takes back a throw's stroke and lie, and the hole scores without it" {
  var game = game_after([straight_drive])
  noted = copy game.notebook
  game.take_mulligan()
  expect game.strokes == 0 and game.lie == tee and game.notebook == noted

  play(edit game, birdie_drive)
  expect game.take_mulligan() fails Refusal.no_mulligan
  play(edit game, birdie_putt)
  expect game.scores == [2] and game.tries_left == 3 and game.notebook.size == 3
}

test "a mulligan takes back only the latest throw" {
  var game = game_after([birdie_drive])
  after_drive = game.lie
  game.throw(0, Release { aim: 40, power: 20 })
  game.take_mulligan()
  expect game.take_mulligan() fails Refusal.no_mulligan
  expect game.strokes == 1 and game.lie == after_drive
}

test "there's no mulligan on a tee, for a throw that went in, or for a try" {
  var game = Game(1)
  expect game.take_mulligan() fails Refusal.no_mulligan
  game = game_after(birdie)
  expect game.take_mulligan() fails Refusal.no_mulligan
  game.try_out(0, Release { power: 80 })
  expect game.take_mulligan() fails Refusal.no_mulligan
  game.trade(0, game.offers[0])
  expect game.take_mulligan() fails Refusal.no_mulligan
  expect not game.is_mulligan_spent()
}

test "a throw into water stands, and taking back the next one leaves its penalty" {
  var game = game_after([splash])
  shore = game.lie
  expect game.take_mulligan() fails Refusal.no_mulligan
  expect game.strokes == 2 and not game.is_mulligan_spent()

  game.throw(0, Release { aim: -90, power: 30 })
  game.take_mulligan()
  expect game.strokes == 2 and game.lie == shore
}

test "a try is no splash, even if it ends where the hole has its pond" {
  game = game_after(birdie + [Move.try_out(0, Release { aim: 34, power: 50 })])
  expect is_wet(game.hole.pools, game.last_flight().end().spot)
  expect mulligan_status(game) == "1 left this round"
}

test "a player who asks on every hole gets one mulligan a round, and saves none up" {
  set_time_limit(120s)
  (first_asked, expected): (Int, List<Int>) = each((0, [0, 9, 18]), (8, [8, 9, 18]), (9, [9, 18]))
  var game = Game(2), granted = List<Int>()
  for index in 0..19 {
    for _ in 0..2 {
      game.throw(game.bag[0], Release { power: 1 })
      if index < first_asked { continue }
      game.take_mulligan() catch _ { continue }
      granted.push(index)
    }

    hole_out(edit game)
    game.trade(game.bag[0], game.offers[0])
  }

  expect granted == expected
}
