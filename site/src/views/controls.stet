// The sliders that set up a throw, and the button that makes it.
import ../rules/words { sideways }
import ../session

pub view Controls() {
  live release = session.release
  live unturned = if session.is_on_meadow { "straight ahead" } else { "at the basket" }

  <section class="controls dark" aria-label="Your throw">
    <Dial
      name="Aim"
      low={-90}
      high={90}
      level={@release.aim}
      reading={sideways(@release.aim, "°", @unturned)}
      on.set={session.set_release(aim: value)}
    />
    <Dial
      name="Power"
      low={1}
      high={100}
      level={@release.power}
      reading="{@release.power}%"
      on.set={session.set_release(power: value)}
    />
    <Dial
      name="Tilt"
      low={-40}
      high={40}
      level={@release.tilt}
      reading={sideways(@release.tilt, "°", "flat")}
      on.set={session.set_release(tilt: value)}
    />
    <button id="throw" disabled={not session.can_throw} on.click={session.throw()}>"Throw"</button>
  </section>
}

view Dial(name: Str, low: Int, high: Int, level: Int, reading: Str, on.set: Int) {
  <div class="dial">
    <span>{name}</span>
    <b>{reading}</b>
    <input
      type="range"
      aria-label={name}
      aria-valuetext={reading}
      min={low}
      max={high}
      value={level}
      disabled={not session.can_throw}
      on.input={on.set(value)}
      on.keydown={if event.key.starts_with("Arrow") { event.stop_propagation() }}
    />
  </div>
}
