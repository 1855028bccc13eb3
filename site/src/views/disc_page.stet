// The notebook's page for the disc in hand.
import ../rules/words { result_of, settings_of, summary }
import ../session
import ./chart { Chart }

pub view DiscPage() {
  live looks = session.game.looks(session.in_hand)

  <section class="page" aria-label="Notebook">
    <hgroup>
      <h2>{@looks.name()}</h2>
      <p>{@looks.doodle.story}</p>
    </hgroup>
    <Chart looks={@looks} flights={session.flights} marked={session.traced}/>
    <p class="summary">{summary(session.flights)}</p>
    <ol reversed>
      for i, flight in session.flights.reversed() key i {
        <li>
          <button
            class="plain"
            class.traced={session.traced == flight}
            title="Use this power and tilt"
            on.click={session.set_release(power: flight.release.power, tilt: flight.release.tilt)}
          >
            <b>{settings_of(flight.release)}</b>
            " "
            if flight.is_try { <em class="badge">"try"</em> " " }
            <span>{result_of(flight)}</span>
          </button>
        </li>
      }
    </ol>
    <small>
      if session.flights.is_empty() {
        "Throw it, and its path will be sketched here."
      } else if session.traced is some(traced) {
        "The dotted line on the grass traces your throw at {settings_of(traced.release)}."
      } else {
        "Pick a throw to use its power and tilt again."
      }
    </small>
  </section>
}
