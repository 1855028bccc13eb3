// All that's known of one disc, small enough to set beside others.
import ../rules/disc { DiscId }
import ../rules/notes { flights_of }
import ../rules/words { summary }
import ../session
import ./chart { Chart }
import ./disc_face { DiscFace }

// On a phone, a card that `can_spread` has a row to itself, with its words beside its chart.
pub view DiscCard(disc: DiscId, can_spread: Bool = false) {
  live looks = session.game.looks(disc)
  live flights = flights_of(session.game.notebook, disc)

  <span class="disc-card" class.spread={can_spread}>
    <DiscFace looks={@looks}/>
    <b>{@looks.name()}</b>
    <i>{@looks.doodle.story}</i>
    <Chart looks={@looks} flights={@flights}/>
    <span class="summary">{summary(@flights)}</span>
  </span>
}
