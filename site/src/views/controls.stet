// The sliders that set up a throw, and the button that makes it.
import ../rules/words { sideways }
import ../session
import ./dial { Dial }

pub view Controls() {
  live release = session.release
  live unturned = if session.is_on_meadow { "straight ahead" } else { "at the basket" }

  <section class="controls dark" aria-label="Your throw">
    <Dial
      name="Aim"
      low={-90}
      high={90}
      level={@release.aim}
      reading={sideways(@release.aim, "°", @unturned)}
      is_disabled={not session.can_throw}
      on.set={session.set_release(aim: value)}
    />
    <Dial
      name="Power"
      low={1}
      high={100}
      level={@release.power}
      reading="{@release.power}%"
      is_disabled={not session.can_throw}
      on.set={session.set_release(power: value)}
    />
    <Dial
      name="Tilt"
      low={-40}
      high={40}
      level={@release.tilt}
      reading={sideways(@release.tilt, "°", "flat")}
      is_disabled={not session.can_throw}
      on.set={session.set_release(tilt: value)}
    />
    <button id="throw" disabled={not session.can_throw} on.click={session.throw()}>"Throw"</button>
  </section>
}
