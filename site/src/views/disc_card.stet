// All that's known of one disc, small enough to set beside others.
import ../rules/disc { DiscId }
import ../rules/notes { flights_of }
import ../rules/words { summary }
import ../session
import ./disc_page { Chart, DiscFace }

pub view DiscCard(disc: DiscId) {
  live looks = session.game.looks(disc)
  live flights = flights_of(session.game.notebook, disc)

  <span class="disc-card">
    <DiscFace looks={@looks}/>
    <b>{@looks.name()}</b>
    <i>{@looks.doodle.story}</i>
    <Chart looks={@looks} flights={@flights}/>
    <span class="summary">{summary(@flights)}</span>
  </span>
}
