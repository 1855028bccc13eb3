// The one game that all tabs share: opening it, saving each move, and following the other tabs.
import storage
import widgets/toasts
import ../rules/game { carries_over }
import ../rules/journal { Journal, Move }
import ../rules/sitting { Sitting, goes_on }
import ./slot

live other_tabs = storage.watch(slot.journal_key, on.outside_change: _ = catch_up())

pub var sitting = open_saved_game()

// How often the game has changed other than by this tab's moves: another tab saved, or the player
// started over.
pub var times_replaced = 0

// Until the disk has answered, `sitting` may be less than the whole game, and mustn't be saved over
// it.
var is_open = false

fn new_seed() -> Int { Random.below(1_000_000_000) }

fn open_saved_game() -> Sitting {
  claim after slot.load() returned some(found) { identical(result, Sitting(found)) }

  Sitting(slot.load() else Journal { seed: new_seed() })
}

task settle_in {
  if slot.is_unreadable {
    warn("Your saved game couldn't be read, so this is a new one.")
  }

  if slot.load() is some(found) { warn_if_cut(found) }

  await slot.wait_for_disk()
  _ = catch_up()
  @is_open = true

  // A first visit is saved before any move, so that a reload doesn't deal other discs.
  if slot.is_empty { save() }
}

pub fn wait_until_open() { await until @is_open }

// A move is saved before it's shown, so that a reload can't take back a bad throw. Returns false if
// it wasn't made.
pub fn make(move: Move) -> Bool {
  // A move that comes too soon costs nothing.
  claim if not old @is_open {
    not result and Sitting.make never called and save never called
  }

  if not @is_open {
    toasts.show("The game is still opening, so that move wasn't made.")
    return false
  }

  // A tab that was frozen hasn't heard of other tabs' moves, and would save over them. So it
  // catches up instead, and drops this move, which was chosen for a game that has moved on.
  if catch_up() {
    toasts.show("The game has moved on in another tab, so that move wasn't made.")
    return false
  }

  @sitting.make(move) catch _ { return false }
  save()
  true
}

pub fn show_outcome() { @sitting.show_outcome() }

pub fn start_over() {
  await wait_until_open()
  @sitting = Sitting(@sitting.journal.started_over(new_seed()))
  @times_replaced += 1
  save()
}

fn save() {
  if not @is_open { panic("a save could take the place of what a crash took") }
  slot.save(@sitting.journal)
}

// Returns true if another tab's save has replaced the game.
fn catch_up() -> Bool {
  claim before resume(found) {
    last slot.look_for_news returned slot.News.game(found)
      or (not old @is_open and last slot.look_for_news returned slot.News.first_deal(found))
  }

  claim if not old @is_open { save never called }

  match slot.look_for_news() {
    :nothing => false
    // This tab's game outranks a first deal. One that's still opening has no game to prefer.
    :first_deal(_) if @is_open => {
      save()
      false
    }
    :first_deal(found) | :game(found) => {
      resume(found)
      warn_if_cut(found)
      true
    }
  }
}

fn resume(found: Journal) {
  claim if goes_on(old @sitting.journal, found) { carries_over(old @sitting.shown, @sitting.shown) }

  @sitting.resume(found)
  @times_replaced += 1
}

fn warn_if_cut(found: Journal) {
  if @sitting.journal == found { return }
  warn("Part of your saved game couldn't be played again, so it goes on from before that.")
}

fn warn(text: Str) { toasts.show(text, kind: :warning, duration: 0s) }
