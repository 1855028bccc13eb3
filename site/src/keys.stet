// Playing by the keyboard.
import browser
import widgets/shortcuts { Command }
import ./session
import ./sling

pub type Order = aim(Int) | power(Int) | tilt(Int) | pick(pocket: Int) | throw | never_mind

pub live commands: List<Command<Order>> = [
  Command { id: :aim(-1), label: "Aim left", keys: "left" },
  Command { id: :aim(1), label: "Aim right", keys: "right" },
  Command { id: :power(1), label: "More power", keys: "up" },
  Command { id: :power(-1), label: "Less power", keys: "down" },
  Command { id: :tilt(-2), label: "Tilt left", keys: "a" },
  Command { id: :tilt(2), label: "Tilt right", keys: "d" },
  Command { id: :pick(0), label: "First disc", keys: "1" },
  Command { id: :pick(1), label: "Second disc", keys: "2" },
  Command { id: :pick(2), label: "Third disc", keys: "3" },
  Command { id: :throw, label: "Throw", keys: "space" },
  Command { id: :never_mind, label: "Cancel a drag, or skip a flight", keys: "escape" },
]

var listener = shortcuts.Listener()

pub fn press(event: KeyEvent) {
  order = @listener.press(event, @commands) else return
  match order {
    :aim(step) => session.set_release(aim: session.release.aim + step)
    :power(step) => session.set_release(power: session.release.power + step)
    :tilt(step) => session.set_release(tilt: session.release.tilt + step)
    :pick(pocket) => session.pick_up(session.game.bag[pocket])
    :throw => if not event.repeat { session.throw() }
    :never_mind => if session.is_flying { session.finish_flight() } else { sling.cancel() }
  }
}

// Lets Space press a button that has the focus, and not throw. If that button is removed, the focus
// falls to the element that has this handler, and there's nothing left to press.
pub fn keep_space(event: KeyEvent) {
  if event.key == " " and not event.target_is_self { event.stop_propagation() }
}

// The mouse never gives a button the focus, or Space would finish a press that was given up.
pub fn keep_focus_off_buttons(event: PointerEvent) {
  pressed = browser.event_of(event.handle)?.target?.as<Element>() else return
  if pressed.closest("button") is none { return }
  event.prevent_default()

  // Tab may have left it on one. Under a dialog, this does nothing.
  if session.can_throw { Window.focus("game") }
}
