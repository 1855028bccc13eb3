// A game as one tab holds it: what's shown, and the journal that's saved of it.
import ./flight { Flight }
import ./game { Game, carries_over, has_same_box }
import ./journal { Journal, Move, after_move, game_of, later_moves_carry_over, leads_to, play }

pub type Sitting {
  pub readonly journal: Journal,
  pub readonly shown: Game,
  // While a move is being shown, its outcome waits here, so that nothing gives it away.
  outcome: Game? = none,
}
  // The journal always leads to the latest game, so it's all that has to be saved.
  claim leads_to(@journal.seed, @journal.moves, @outcome else @shown)
  claim carries_over(@shown, @outcome else @shown)
  // Only another journal can change the box, or take a flight out of the notebook.
  claim every method except [resume] { carries_over(old @shown, @shown) }

pub spec fn Sitting.latest(self) -> Game { @outcome else @shown }

// The later journal is the earlier one, with any number of moves added.
pub spec fn goes_on(earlier: Journal, later: Journal) -> Bool {
  later.seed == earlier.seed and later.moves.starts_with(earlier.moves)
}

pub fn Sitting.new(take journal: Journal) -> Sitting {
  shown = journal.replay()
  Sitting { journal, shown }
}

// The move goes in the journal at once, but isn't shown until `show_outcome`.
pub fn Sitting.make(edit self, move: Move) {
  claim identical(@shown, old @shown)
  claim if fails { identical(self, old self) }
  claim if succeeds {
    @journal.seed == old @journal.seed and @journal.moves == old @journal.moves + [move]
  }

  claim succeeds == (after_move(old @latest(), move) is not none)

  var after = copy (@outcome else @shown)
  play(edit after, move)
  @journal.moves.push(move)
  @outcome = after
}

pub fn Sitting.latest_flight(self) -> Flight? {
  claim identical(result, @latest().notebook.last())

  (@outcome else @shown).notebook.last()
}

pub fn Sitting.show_outcome(edit self) {
  claim identical(@shown, old @latest()) and @journal == old @journal

  @shown = @outcome.take() else return
}

// Takes up a journal that another tab has saved.
pub fn Sitting.resume(edit self, found: Journal) {
  claim if found.seed == old @journal.seed { has_same_box(old @shown, @shown) }
  claim if goes_on(old @journal, found) { carries_over(old @latest(), @shown) }
  claim if game_of(found.seed, found.moves) is some(theirs) { identical(@shown, theirs) }

  spec before = @journal
  self = Sitting(found)

  // Both games go on from the first deal. And a replay can't stop short of the old moves' end,
  // since each of those was accepted before.
  proof {
    later_moves_carry_over(before.seed, before.moves, 0)
    later_moves_carry_over(@journal.seed, @journal.moves, 0)
    if @journal.moves.size < before.moves.size {
      later_moves_carry_over(before.seed, before.moves, @journal.moves.size + 1)
    } else {
      later_moves_carry_over(@journal.seed, @journal.moves, before.moves.size)
    }
  }
}

// A reload, or a new tab, shows the very same game, with any throw that was still in the air.
pub proof fn reloading_changes_nothing(sitting: Sitting) {
  claim identical(Sitting(sitting.journal).shown, sitting.latest())
  claim carries_over(sitting.shown, Sitting(sitting.journal).shown)
}
