// Space belongs to the game, and a button only borrows it while it has the keyboard's focus.
//
// `Page` passes every key and press to this file, so a new button needs nothing of its own. The
// exception is one that sets up a throw, as Mulligan, Try and Trade do. It calls `give_back`, so
// that the next Space makes that throw, however the button was pressed.
import browser
import ./session

// The id of the page's outermost element.
pub const game_id = "game"

pub fn give_back() {
  // A dialog that's about to open will put the focus back where it is now.
  document.get_element_by_id(game_id)?.as<HTMLElement>()?.focus(prevent_scroll: true)

  // One that's about to close will move it, so this does it again once the page is drawn.
  Window.focus(game_id)
}

// Throw has no need to borrow Space, which throws anyway.
pub fn is_borrowed(event: KeyEvent) -> Bool {
  event.key == " " and is_on(event.handle, "button:not(#throw)")
}

// The mouse never lends Space to a button, or Space would finish a press that was given up. While
// there's no throw to make, the focus is left alone, since it may be on the player's next step,
// such as "Open the lost box".
pub fn hear_press(event: PointerEvent) {
  if not is_on(event.handle, "button") { return }
  event.prevent_default()
  if session.can_throw { give_back() }
}

// That step is never in the notebook, so a click there gives Space back at any time. A button
// that's pressed by a key has no clicks to count, and keeps the focus.
pub fn hear_notebook_click(event: PointerEvent) {
  if event.click_count > 0 { give_back() }
}

fn is_on(event: EventHandle, selector: Str) -> Bool {
  browser.event_of(event)?.target?.as<Element>()?.closest(selector) is not none
}
