// Playing by the keyboard.
import widgets/shortcuts { Command }
import ./session
import ./sling

pub type Order = aim(Int) | power(Int) | tilt(Int) | pick(pocket: Int) | throw | never_mind

pub live commands: List<Command<Order>> = [
  Command { id: :aim(-1), label: "Aim left", keys: "left" },
  Command { id: :aim(1), label: "Aim right", keys: "right" },
  Command { id: :power(1), label: "More power", keys: "up" },
  Command { id: :power(-1), label: "Less power", keys: "down" },
  Command { id: :tilt(-2), label: "Tilt left", keys: "a" },
  Command { id: :tilt(2), label: "Tilt right", keys: "d" },
  Command { id: :pick(0), label: "First disc", keys: "1" },
  Command { id: :pick(1), label: "Second disc", keys: "2" },
  Command { id: :pick(2), label: "Third disc", keys: "3" },
  Command { id: :throw, label: "Throw", keys: "space" },
  Command { id: :never_mind, label: "Cancel a drag, or skip a flight", keys: "escape" },
]

var listener = shortcuts.Listener()

pub fn press(event: KeyEvent) {
  order = @listener.press(event, @commands) else return
  match order {
    :aim(step) => session.set_release(aim: session.release.aim + step)
    :power(step) => session.set_release(power: session.release.power + step)
    :tilt(step) => session.set_release(tilt: session.release.tilt + step)
    :pick(pocket) => session.pick_up(session.game.bag[pocket])
    :throw => if not event.repeat { session.throw() }
    :never_mind => if session.is_flying { session.finish_flight() } else { sling.cancel() }
  }
}
