// The button that takes a throw back. It's kept well away from Throw, since it can't be undone.
import ../keys
import ../rules/words { mulligan_status }
import ../session

pub view Mulligan() {
  // The button is about to be disabled, and Space should throw again.
  fn take_back() {
    session.take_mulligan()
    Window.focus("game")
  }

  <div class="mulligan" on.keydown={keys.keep_space(event)}>
    <button
      aria-describedby="mulligan-status"
      disabled={not session.can_take_mulligan}
      on.click={take_back()}
    >
      "Mulligan"
    </button>
    <small id="mulligan-status">{mulligan_status(session.game)}</small>
  </div>
}
