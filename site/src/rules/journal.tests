test "replaying throws gives the same game as making them" (releases: List<Release>) {
  var game = Game(5), journal = Journal { seed: 5 }
  for i, release in releases {
    if game.is_trade_due() { break }
    game.throw(i % 3, release)
    journal.moves.push(:throw(i % 3, release))
  }

  var saved = json.decode<Journal>(json.encode(journal))
  expect saved.replay() == game and saved == journal
}

test "a journal is cut short at a move that breaks the rules" {
  fair = Move.throw(0, Release { power: 30 })
  var journal = Journal { seed: 5, moves: [fair, :trade(0, 9), fair] }
  game = journal.replay()
  expect journal.moves == [fair] and game.strokes == 1 and game.bag == [0, 1, 2]
}
