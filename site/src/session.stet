// The state of play in this tab, and all that the controls can do to it.
import ./rules/aiming { first_guess }
import ./rules/disc { DiscId }
import ./rules/game { Game, carries_over }
import ./rules/hole { round_number }
import ./rules/journal { Move }
import ./rules/notes { flights_of, last_throw, most_alike, throw_to_retake, tracing }
import ./rules/physics { Release }
import ./rules/scores { scorecard }
import ./rules/venue { Venue }
import ./save/saved_game { make, show_outcome }
import ./scene/playback { Playback }
import ./sound

pub live game = saved_game.sitting.shown
pub var in_hand = disc_for(@game)
pub var release = release_for(@game)
pub var playback: Playback? = none

// A visit to the meadow is for one try of the disc in hand.
type Visit = about_to_try | has_tried

var visit: Visit? = none

pub live venue: Venue = if @visit is none { :hole(@game.hole, @game.lie) } else { :meadow }
pub live is_on_meadow = @venue is :meadow

// This changes with every move, in any tab. A drag belongs to one turn.
pub live turn = (saved_game.sitting.journal.seed, saved_game.sitting.journal.moves.size)

// These settle which six discs are at the lost box. A choice among them outlasts a try.
pub live lost_box = (@game.seed, @game.hole_index, @game.bag)

pub live is_flying = @playback is not none
pub live can_throw = not @is_flying and (@visit == :about_to_try or not @game.is_trade_due())
pub live can_pick_up = @can_throw and not @is_on_meadow
pub live can_take_mulligan = not @is_flying and @game.can_take_mulligan()

// This visit's try, once it has landed.
pub live finished_try = if @visit == :has_tried and not @is_flying {
  @game.notebook.last()
} else {
  none
}

// The flight that ended a hole or a try stays in the picture until the player moves on.
pub live flight_at_rest = match @venue {
  :hole(_, _) => if @game.is_trade_due() { last_throw(@game.notebook) } else { none }
  :meadow => @finished_try
}

pub live round = round_number(@game.hole_index)
pub live card = scorecard(@game.scores, @round)
pub live heading = @venue.heading(@release.aim)

// The flights of the disc in hand, and the one among them that's most like the coming throw.
pub live flights = flights_of(@game.notebook, @in_hand)
pub live traced = if @can_throw { most_alike(@flights, @release) } else { none }

pub live traced_path =
  @traced.map(flight => tracing(flight, @venue.lie().vector(), @heading)) else []

// Whatever was under way belongs to the game that has gone.
task follow_the_game {
  restart on saved_game.times_replaced

  get_ready()
}

fn get_ready() {
  @visit = none
  @playback = none
  @in_hand = disc_for(@game)
  @release = release_for(@game)
}

// The disc that the player threw last, of those that are still in the bag.
fn disc_for(current: Game) -> DiscId {
  current.notebook.last_where(flight => not flight.is_try and current.bag.has(flight.disc))?.disc
    else current.bag[0]
}

fn release_for(current: Game) -> Release {
  throw_to_retake(current)?.release else first_guess(current.hole.to_basket(current.lie).length())
}

pub fn pick_up(disc: DiscId) {
  if @can_pick_up and @game.bag.has(disc) { @in_hand = disc }
}

// A setting that's out of range stops at its limit.
pub fn set_release(aim: Int? = none, power: Int? = none, tilt: Int? = none) {
  if not @can_throw { return }
  @release = Release {
    aim: (aim else @release.aim).clamp(-90, 90),
    power: (power else @release.power).clamp(1, 100),
    tilt: (tilt else @release.tilt).clamp(-40, 40),
  }
}

pub fn throw() {
  move: Move = if @is_on_meadow { :try_out(@in_hand, @release) } else { :throw(@in_hand, @release) }
  if not @can_throw or not make(move) { return }
  if @is_on_meadow { @visit = :has_tried }
  @playback = saved_game.sitting.latest_flight().map(flight => Playback { flight })
  sound.play_release()
}

pub fn pass_time(seconds: F64) {
  if edit @playback is some(playback) {
    heard = playback.bumps().size
    playback.seconds += seconds
    for bump in playback.bumps()[heard..] { sound.play_touch(bump.frame.touch) }
    if playback.is_over() { finish_flight() }
  }
}

pub fn finish_flight() {
  claim carries_over(old saved_game.sitting.shown, saved_game.sitting.shown)
  claim if old @playback is not none {
    identical(saved_game.sitting.shown, old saved_game.sitting.latest())
  }

  if not @is_flying { return }
  show_outcome()
  @playback = none
  if not @is_on_meadow { @release = release_for(@game) }
}

pub fn take_mulligan() {
  // A throw that's still in the air can't be taken back, and nor can the one before it.
  claim if old @playback is not none { identical(saved_game.sitting, old saved_game.sitting) }

  if not @can_take_mulligan or not make(:mulligan) { return }
  show_outcome()
  get_ready()
}

pub fn go_to_meadow(disc: DiscId) {
  claim identical(saved_game.sitting, old saved_game.sitting)

  if @is_flying or @game.tries_left == 0 { return }
  @visit = :about_to_try
  @in_hand = disc
  @release = Release { power: 80 }
}

pub fn leave_meadow() {
  claim identical(saved_game.sitting, old saved_game.sitting)

  if not @is_flying { get_ready() }
}

pub fn trade(given: DiscId, taken: DiscId) {
  if @is_flying or not make(:trade(given, taken)) { return }
  show_outcome()
  @in_hand = taken
  @release = release_for(@game)
}
