// The state of play, and all that the controls can do to it.
import storage
import widgets/toasts
import ./rules/aiming { first_guess }
import ./rules/disc { DiscId }
import ./rules/game { Game, carries_over }
import ./rules/hole { round_number, tee }
import ./rules/journal { Journal, Move }
import ./rules/meadow { meadow }
import ./rules/notes { flights_of, last_throw, most_alike, throw_to_retake, tracing }
import ./rules/physics { Release, launch_heading }
import ./rules/scores { scorecard }
import ./rules/sitting { Sitting, goes_on }
import ./saving
import ./scene/playback { Playback }
import ./sound

live other_tabs = storage.watch(saving.journal_key, on.outside_change: _ = catch_up())

// Until the disk has answered, this may be less than the whole game, and mustn't be saved over it.
pub var is_open = false

var sitting = open_saved_game()
pub live game = @sitting.shown
pub var in_hand = last_thrown(@game)
pub var release = guess_for(@game)
pub var playback: Playback? = none

// A visit to the meadow is for one try of the disc in hand.
type Whereabouts = on_course | about_to_try | has_tried

var whereabouts = Whereabouts.on_course
pub live is_on_meadow = @whereabouts != :on_course

// Where the player is, and the spot that they throw from.
pub live ground = if @is_on_meadow { meadow } else { @game.hole }
pub live lie = if @is_on_meadow { tee } else { @game.lie }

// This changes with every move, in any tab. A drag belongs to one turn.
pub live turn = (@sitting.journal.seed, @sitting.journal.moves.size)

// These settle which six discs are at the lost box. A choice among them outlasts a try.
pub live lost_box = (@game.seed, @game.hole_index, @game.bag)

pub live is_flying = @playback is not none
pub live can_throw = not @is_flying and (@whereabouts == :about_to_try or not @game.is_trade_due())
pub live can_pick_up = @can_throw and not @is_on_meadow
pub live can_take_mulligan = not @is_flying and @game.can_take_mulligan()

// The flight that ended a hole or a try stays in the picture until the player moves on.
pub live landed = match @whereabouts {
  :on_course if @game.is_trade_due() => last_throw(@game.notebook)
  :has_tried if not @is_flying => @game.notebook.last()
  else => none
}

pub live round = round_number(@game.hole_index)
pub live card = scorecard(@game.scores, @round)
pub live heading = launch_heading(@ground, @lie, @release.aim)

// The flights of the disc in hand, and the one among them that's most like the coming throw.
pub live flights = flights_of(@game.notebook, @in_hand)
pub live traced = if @can_throw { most_alike(@flights, @release) } else { none }
pub live traced_path = @traced.map(flight => tracing(flight, @lie.vector(), @heading)) else []

task settle_in {
  if saving.is_unreadable {
    warn("Your saved game couldn't be read, so this is a new one.")
  }

  if saving.load() is some(found) { warn_if_cut(found) }

  await saving.wait_for_disk()
  _ = catch_up()
  @is_open = true

  // A first visit is saved before any move, so that a reload doesn't deal other discs.
  if saving.is_empty { save() }
}

fn warn(text: Str) { toasts.show(text, kind: :warning, duration: 0s) }

fn warn_if_cut(found: Journal) {
  if @sitting.journal == found { return }
  warn("Part of your saved game couldn't be played again, so it goes on from before that.")
}

fn new_journal() -> Journal { Journal { seed: Random.below(1_000_000_000) } }

fn open_saved_game() -> Sitting {
  claim after saving.load() returned some(found) { identical(result, Sitting(found)) }

  Sitting(saving.load() else new_journal())
}

fn save() {
  if not @is_open { panic("a save could take the place of what a crash took") }
  saving.save(@sitting.journal)
}

pub fn start_over() {
  @sitting = Sitting(Journal { ..new_journal(), replaces: @sitting.journal.seed })
  save()
  get_ready()
}

// Returns true if another tab's save has replaced the game.
fn catch_up() -> Bool {
  claim before resume(found) { last saving.look_for_news returned saving.News.game(found) }

  news = saving.look_for_news(@is_open)
  match news {
    :nothing => {}
    :first_deal => save()
    :game(found) => {
      resume(found)
      warn_if_cut(found)
    }
  }

  news is :game(_)
}

fn resume(found: Journal) {
  claim if goes_on(old @sitting.journal, found) { carries_over(old @sitting.shown, @sitting.shown) }

  @sitting.resume(found)
  get_ready()
}

fn get_ready() {
  @whereabouts = :on_course
  @playback = none
  @in_hand = last_thrown(@game)
  @release = guess_for(@game)
}

// A move is saved before it's shown, so that a reload can't take back a bad throw.
fn make(move: Move) -> Bool {
  // A move that comes too soon costs nothing.
  claim if not old @is_open {
    not result and Sitting.make never called and save never called
  }

  if not @is_open {
    toasts.show("The game is still opening, so that move wasn't made.")
    return false
  }

  // A tab that was frozen hasn't heard of other tabs' moves, and would save over them. So it
  // catches up instead, and drops this move, which was chosen for a game that has moved on.
  if catch_up() {
    toasts.show("The game has moved on in another tab, so that move wasn't made.")
    return false
  }

  @sitting.make(move) catch _ { return false }
  save()
  true
}

fn last_thrown(current: Game) -> DiscId {
  current.notebook.last_where(flight => not flight.is_try and current.bag.has(flight.disc))?.disc
    else current.bag[0]
}

fn guess_for(current: Game) -> Release {
  throw_to_retake(current)?.release else first_guess(current.hole.to_basket(current.lie).length())
}

pub fn pick_up(disc: DiscId) {
  if @can_pick_up and @game.bag.has(disc) { @in_hand = disc }
}

// A setting that's out of range stops at its limit.
pub fn set_release(aim: Int? = none, power: Int? = none, tilt: Int? = none) {
  if not @can_throw { return }
  @release = Release {
    aim: (aim else @release.aim).clamp(-90, 90),
    power: (power else @release.power).clamp(1, 100),
    tilt: (tilt else @release.tilt).clamp(-40, 40),
  }
}

pub fn throw() {
  move: Move = if @is_on_meadow { :try_out(@in_hand, @release) } else { :throw(@in_hand, @release) }
  if not @can_throw or not make(move) { return }
  if @is_on_meadow { @whereabouts = :has_tried }
  @playback = @sitting.latest_flight().map(flight => Playback { flight })
  sound.play_release()
}

pub fn pass_time(seconds: F64) {
  if edit @playback is some(playback) {
    heard = playback.bumps().size
    playback.seconds += seconds
    for bump in playback.bumps()[heard..] { sound.play_touch(bump.frame.touch) }
    if playback.is_over() { finish_flight() }
  }
}

pub fn finish_flight() {
  claim carries_over(old @sitting.shown, @sitting.shown)
  claim if old @playback is not none { identical(@sitting.shown, old @sitting.latest()) }

  if not @is_flying { return }
  @sitting.show_outcome()
  @playback = none
  if not @is_on_meadow { @release = guess_for(@game) }
}

pub fn take_mulligan() {
  // A throw that's still in the air can't be taken back, and nor can the one before it.
  claim if old @playback is not none { identical(@sitting, old @sitting) }

  if not @can_take_mulligan or not make(:mulligan) { return }
  @sitting.show_outcome()
  get_ready()
}

pub fn go_to_meadow(disc: DiscId) {
  claim identical(@sitting, old @sitting)

  if @is_flying or @game.tries_left == 0 { return }
  @whereabouts = :about_to_try
  @in_hand = disc
  @release = Release { power: 80 }
}

pub fn leave_meadow() {
  claim identical(@sitting, old @sitting)

  if not @is_flying { get_ready() }
}

pub fn trade(given: DiscId, taken: DiscId) {
  if @is_flying or not make(:trade(given, taken)) { return }
  @sitting.show_outcome()
  @in_hand = taken
  @release = guess_for(@game)
}
