// A card for every disc that has been thrown.
import ../rules/disc { disc_count }
import ../rules/notes { discs_thrown }
import ../session
import ./disc_card { DiscCard }

pub view AllNotes() {
  live discs = discs_thrown(session.game.notebook)

  <p>"You've thrown {@discs.size} of the box's {disc_count} discs."</p>
  <ul>
    for disc in @discs {
      <li>
        <DiscCard disc={disc}/>
        if session.game.bag.has(disc) { <span class="badge primary">"In your bag"</span> }
      </li>
    }
  </ul>
}
