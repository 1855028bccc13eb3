// A slider, with its name and its reading. It keeps the arrow keys while it has the focus.
pub view Dial(
  name: Str,
  low: Int,
  high: Int,
  level: Int,
  reading: Str,
  is_disabled: Bool = false,
  on.set: Int,
  ...div,
) {
  <div class="dial" ...>
    <span>{name}</span>
    <b>{reading}</b>
    <input
      type="range"
      aria-label={name}
      aria-valuetext={reading}
      min={low}
      max={high}
      value={level}
      disabled={is_disabled}
      on.input={on.set(value)}
      on.keydown={if event.key.starts_with("Arrow") { event.stop_propagation() }}
    />
  </div>
}
