// The state of play, and all that the controls can do to it.
import storage
import ./rules/aiming { first_guess }
import ./rules/disc { DiscId }
import ./rules/game { Game }
import ./rules/hole { round_number }
import ./rules/journal { Journal, Move, play }
import ./rules/notes { flights_of, most_alike, tracing }
import ./rules/physics { Release, launch_heading }
import ./rules/scores { scorecard }
import ./scene/playback { Playback }
import ./sound

live saved = storage.slot("journal", Journal { seed: 0 }, on.outside_change: resume())

var history = @saved.found else new_journal()
pub var game = Game(@history.seed)
pub var in_hand: DiscId = @game.bag[0]
pub var release = guess_for(@game)

// While a throw is being shown, its outcome waits here, so that nothing gives it away.
pub var playback: Playback? = none
var outcome: Game? = none

pub live is_flying = @playback is not none
pub live can_throw = not @is_flying and not @game.is_trade_due()
pub live round = round_number(@game.hole_index)
pub live card = scorecard(@game.scores, @round)
pub live heading = launch_heading(@game.hole, @game.lie, @release.aim)

// The flights of the disc in hand, and the one among them that's most like the coming throw.
pub live flights = flights_of(@game.notebook, @in_hand)
pub live traced = if @can_throw { most_alike(@flights, @release) } else { none }
pub live traced_path = @traced.map(flight => tracing(flight, @game.lie.vector(), @heading)) else []

task open_saved_game {
  resume()

  // A first visit is saved at once, so that a reload doesn't deal other discs.
  if @saved.found is none { @saved.set(@history) }
}

fn new_journal() -> Journal { Journal { seed: Random.below(1_000_000_000) } }

pub fn start_over() {
  @history = new_journal()
  @saved.set(@history)
  replay_history()
}

fn resume() {
  if @saved.found is some(found) { @history = found }
  replay_history()
}

fn replay_history() {
  @game = @history.replay()
  (@playback, @outcome) = (none, none)
  @in_hand = @game.notebook.last_where(flight => @game.bag.has(flight.disc))?.disc else @game.bag[0]
  @release = guess_for(@game)
}

// A move is saved before it's shown, so that a reload can't take back a bad throw.
fn game_after(move: Move) -> Game? {
  var after = copy @game
  play(edit after, move) catch _ { return none }
  @history.moves.push(move)
  @saved.set(@history)
  after
}

fn guess_for(current: Game) -> Release { first_guess(current.hole.to_basket(current.lie).length()) }

pub fn pick_up(disc: DiscId) {
  if @can_throw and @game.bag.has(disc) { @in_hand = disc }
}

// A setting that's out of range stops at its limit.
pub fn set_release(aim: Int? = none, power: Int? = none, tilt: Int? = none) {
  if not @can_throw { return }
  @release = Release {
    aim: (aim else @release.aim).clamp(-90, 90),
    power: (power else @release.power).clamp(1, 100),
    tilt: (tilt else @release.tilt).clamp(-40, 40),
  }
}

pub fn throw() {
  if not @can_throw { return }
  after = game_after(:throw(@in_hand, @release)) else return
  @playback = after.notebook.last().map(flight => Playback { flight })
  @outcome = after
  sound.play_release()
}

pub fn pass_time(seconds: F64) {
  if edit @playback is some(playback) {
    heard = playback.bumps().size
    playback.seconds += seconds
    for bump in playback.bumps()[heard..] { sound.play_touch(bump.frame.touch) }
    if playback.is_over() { finish_flight() }
  }
}

pub fn finish_flight() {
  @game = @outcome.take() else return
  @playback = none
  @release = guess_for(@game)
}

pub fn trade(given: DiscId, taken: DiscId) {
  @game = game_after(:trade(given, taken)) else return
  @in_hand = taken
  @release = guess_for(@game)
}
