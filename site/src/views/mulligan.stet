// The button that takes a throw back. It's kept well away from Throw, since it can't be undone.
import ../focus
import ../rules/words { mulligan_status }
import ../session

pub view Mulligan() {
  fn take_back() {
    session.take_mulligan()
    focus.give_back()
  }

  <div class="mulligan">
    <button
      aria-describedby="mulligan-status"
      disabled={not session.can_take_mulligan}
      on.click={take_back()}
    >
      "Mulligan"
    </button>
    <small id="mulligan-status">{mulligan_status(session.game)}</small>
  </div>
}
