// Throwing by dragging, as with a slingshot: pull back for power, and sideways to aim.
import browser
import ./rules/geometry { rounded }
import ./rules/physics { Release }
import ./session

// A drag has to come this many pixels back to count, so a tap or a look round throws nothing.
const slack = 28.0

// Full power takes this share of the canvas's height, and its whole width turns so many degrees.
const full_pull = 0.28
const degrees_across = 70.0

type Grip { pointer: Int, x: F64, y: F64, before: Release, is_taut: Bool = false }

var grip: Grip? = none

// A second finger has landed since the latest press began.
pub var is_pinching = false

pub live is_taut = @grip?.is_taut else false

// A throw by the keyboard or in another tab ends a drag, or letting go would throw again. So does
// leaving the meadow, whose canvas then never hears the pointer let go.
task drop_grip {
  restart on session.turn, session.is_on_meadow

  @grip = none
}

pub fn take_hold(event: PointerEvent) {
  if @grip is not none or event.button != 0 or not session.can_throw { return }
  @grip = Grip { pointer: event.id, x: event.x, y: event.y, before: session.release }
}

// This hears every press on the page, after `take_hold`, so it also drops a hold that a second
// finger has just taken. A finger is only primary if it landed when no other was down.
pub fn watch_for_pinch(event: PointerEvent) {
  @is_pinching = browser.event_of(event.handle)?.as<browser.PointerEvent>()?.is_primary == false
  if @is_pinching { cancel() }
}

pub fn pull(event: PointerEvent) {
  held = @grip else return
  if held.pointer != event.id { return }
  stretch = (event.y - held.y - slack) / (event.height * full_pull)
  session.set_release(
    aim: held.before.aim + rounded((held.x - event.x) / event.width * degrees_across),
    power: if stretch > 0.0 { rounded(stretch * 100.0) } else { held.before.power },
  )
  @grip = Grip { ..held, is_taut: stretch > 0.0 }
}

pub fn let_go(event: PointerEvent) {
  if @grip?.pointer != event.id { return }
  if @is_taut { session.throw() }
  @grip = none
}

pub fn cancel() {
  held = @grip.take() else return
  session.set_release(aim: held.before.aim, power: held.before.power)
}
