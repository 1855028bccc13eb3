import ./positions { straight_drive }

test "replaying throws gives the same game as making them" (releases: List<Release>) {
  var game = Game(5), journal = Journal { seed: 5 }
  for i, release in releases {
    if game.is_trade_due() { break }
    game.throw(i % 3, release)
    journal.moves.push(:throw(i % 3, release))
  }

  var saved = json.decode<Journal>(json.encode(journal))
  expect saved.replay() == game and saved == journal
}

test "a journal is cut short at a move that breaks the rules" {
  fair = Move.throw(0, Release { power: 30 })
  var journal = Journal { seed: 5, moves: [fair, :trade(0, 9), fair] }
  game = journal.replay()
  expect journal.moves == [fair] and game.strokes == 1 and game.bag == [0, 1, 2]
}

test "a save keeps its tries, and can't be given more than the basket earned" {
  tried = `{"try_out":[1,{"aim":0,"power":80,"tilt":0}]}`
  holed = `{"throw":[0,{"aim":20,"power":70,"tilt":0}]},{"throw":[0,{"aim":0,"power":6,"tilt":0}]}`
  count = each(0..=4)
  var journal =
    json.decode<Journal>(`{"seed":1,"moves":[` + holed + ",{tried}".repeat(count) + "]}")
  game = journal.replay()
  expect journal.moves.size == game.notebook.size == 2 + min(count, 3)
  expect game.tries_left == 3 - min(count, 3)
}

test "a save keeps its mulligan, and can't be given a second in the round" {
  text =
    json.encode(Journal { seed: 1, moves: [straight_drive, :mulligan, straight_drive, :mulligan] })
  var journal = json.decode<Journal>(text)
  game = journal.replay()
  expect journal.moves == [straight_drive, :mulligan, straight_drive]
  expect game.strokes == 1 and game.is_mulligan_spent()
}
