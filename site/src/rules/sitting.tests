import ./game { Refusal }
import ./positions { straight_drive }

test "a move is in the journal at once, and in the notebook only when it's shown" {
  var sitting = Sitting(Journal { seed: 1 })
  sitting.make(straight_drive)
  expect sitting.make(:trade(0, 9)) fails Refusal.no_trade_is_due
  expect sitting.journal.moves == [straight_drive] and sitting.shown.notebook.is_empty()
  sitting.show_outcome()
  expect sitting.shown.notebook.size == 1 and sitting.shown == Sitting(sitting.journal).shown
}

test "another tab's journal is taken up as far as it keeps the rules" {
  var sitting = Sitting(Journal { seed: 1 })
  sitting.make(straight_drive)
  sitting.resume(Journal {
    seed: 1,
    moves: [straight_drive, straight_drive, :trade(0, 1), straight_drive],
  })

  expect sitting.journal.moves == [straight_drive, straight_drive]
    and sitting.shown.notebook.size == 2
}
