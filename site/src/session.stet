// The state of play, and all that the controls can do to it.
import ./rules/aiming { first_guess }
import ./rules/disc { DiscId }
import ./rules/game { Game }
import ./rules/physics { Release }
import ./scene/playback { Playback }

pub var game = Game(1)
pub var in_hand: DiscId = @game.bag[0]
pub var release = guess_for(@game)

// While a throw is being shown, its outcome waits here, so that nothing gives it away.
pub var playback: Playback? = none
var outcome: Game? = none

pub live is_flying = @playback is not none
pub live can_throw = not @is_flying and not @game.is_trade_due()

fn guess_for(current: Game) -> Release { first_guess(current.hole.to_basket(current.lie).length()) }

// A setting that's out of range stops at its limit.
pub fn set_release(aim: Int? = none, power: Int? = none, tilt: Int? = none) {
  if not @can_throw { return }
  @release = Release {
    aim: (aim else @release.aim).clamp(-90, 90),
    power: (power else @release.power).clamp(1, 100),
    tilt: (tilt else @release.tilt).clamp(-40, 40),
  }
}

pub fn throw() {
  if not @can_throw { return }
  var after = copy @game
  after.throw(@in_hand, @release) catch _ { panic("the disc in hand isn't in the bag") }
  @playback = after.notebook.last().map(flight => Playback { flight })
  @outcome = after
}

pub fn pass_time(seconds: F64) {
  if edit @playback is some(playback) {
    playback.seconds += seconds
    if playback.is_over() { finish_flight() }
  }
}

pub fn finish_flight() {
  @game = @outcome.take() else return
  @playback = none
  @release = guess_for(@game)
}
