import notices
import widgets/dialog
import widgets/toasts
import ./focus
import ./keys
import ./rules/disc { fill_box }
import ./rules/physics { fly }
import ./rules/sitting { Sitting }
import ./save/saved_game
import ./save/slot
import ./session
import ./sling
import ./sound
import ./views/bag { Bag }
import ./views/controls { Controls }
import ./views/disc_page { DiscPage }
import ./views/hole_map { HoleMap }
import ./views/mulligan { Mulligan }
import ./views/signs { HoleCaption, HoleSign, MeadowCaption, MeadowSign }
import ./views/stage { Stage }
import ./views/toolbar { Toolbar }
import ./views/trade { HoleResult }

// The page never starts over without asking.
claim before saved_game.start_over() { dialog.confirm returned true }

// Otherwise, it only takes up a game as it opens, or when another tab has saved one.
claim never uses Sitting.new except [
  saved_game.start_over,
  saved_game.open_saved_game,
  saved_game.catch_up,
]

// It only writes to storage through the code that looks after the save, or to mute the sound.
claim never uses Storage.set except [slot.save, sound.toggle]
claim never uses slot.save except [saved_game.save]

// Every move goes through the code that first makes sure of having the whole game.
claim never uses Sitting.make except [saved_game.make]

// It can't deal a box to peek at, or fly a disc in a move that isn't in the journal.
claim never uses fill_box except [Sitting.new]
claim never uses fly except [Sitting.new, Sitting.make]

view Page() {
  <main
    id={focus.game_id}
    tabindex="-1"
    class="game light"
    on.keydown={if not focus.is_borrowed(event) { keys.press(event) }}
    on.mousedown={focus.hear_press(event)}
    on.pointerdown={sling.watch_for_pinch(event)}
  >
    // Left to itself, the notice of a failed save would lie over the controls.
    <div class="notices">
      <notices.Notices/>
      <notices.Notices status/>
    </div>
    <section class="course" aria-label="The course">
      <Stage key={(session.game.hole_index, session.is_on_meadow)}/>
      if session.is_on_meadow {
        <MeadowSign/>
        <MeadowCaption/>
      } else {
        <HoleSign/>
        <HoleMap/>
        if not session.game.is_trade_due() {
          <HoleCaption/>
          <Mulligan/>
        }
      }
      // This lasts through a visit to the meadow, unseen, so that it keeps what has been picked.
      if session.game.is_trade_due() { <HoleResult key={session.lost_box}/> }
    </section>
    <Controls/>
    <div role="presentation" class="notebook" on.click={focus.hear_notebook_click(event)}>
      <h1>"Discs from the Lost Box"</h1>
      <Toolbar/>
      <Bag/>
      <DiscPage/>
      <toasts.ToastList/>
    </div>
    <dialog.ConfirmDialog/>
  </main>
}
