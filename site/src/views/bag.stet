// The three discs to choose from.
import ../session
import ./disc_face { DiscFace }

pub view Bag() {
  <div class="bag" role="group" aria-label="Your bag">
    for disc in session.game.bag {
      looks = session.game.looks(disc)
      <button
        class="plain"
        aria-pressed={disc == session.in_hand}
        disabled={not session.can_pick_up}
        on.click={session.pick_up(disc)}
      >
        <DiscFace looks={looks}/>
        {looks.name()}
      </button>
    }
  </div>
}
