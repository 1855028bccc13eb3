// What's written over the canvas.
import ../rules/hole { hole_number }
import ../rules/scores { over_par }
import ../rules/words { against_par, commentary, meters_to_go, result_of }
import ../session
import ../sling

pub view HoleSign() {
  <header class="sign">
    <h2>
      <span class="numeral">
        <span class="sr-only">"Hole "</span>"{hole_number(session.game.hole_index)}"
      </span>
      " {session.game.hole.name}"
    </h2>
    <dl>
      <div><dt>"Par"</dt><dd>"{session.game.hole.par}"</dd></div>
      <div><dt>"Strokes"</dt><dd>"{session.game.strokes}"</dd></div>
      <div><dt>"To go"</dt><dd>"{meters_to_go(session.game)} m"</dd></div>
      <div>
        <dt>"Round {session.round}"</dt>
        <dd class="standing">{against_par(over_par(session.card))}</dd>
      </div>
    </dl>
  </header>
}

pub view MeadowSign() {
  <header class="sign">
    <h2>"The meadow"</h2>
    <dl>
      <div><dt>"Trying"</dt><dd>{session.game.looks(session.in_hand).name()}</dd></div>
      <div><dt>"Tries left"</dt><dd>"{session.game.tries_left}"</dd></div>
    </dl>
  </header>
}

pub view HoleCaption() {
  <Caption words={if session.can_throw { commentary(session.game) } else { "" }}/>
}

pub view MeadowCaption() {
  live words: Text = match session.finished_try {
    some(tried) => "{session.game.looks(tried.disc).name()}: {result_of(tried)}."
    none => if session.can_throw { "A throw here costs a try, but no stroke." } else { "" }
  }

  <Caption words={@words}>
    <button class="back" autofocus={not session.can_throw} on.click={session.leave_meadow()}>
      "Back to the lost box"
    </button>
  </Caption>
}

// A drag takes the place of the words, and a flight takes the place of any button.
view Caption(words: Str, children: view()) {
  <div class="caption">
    <p role="status">
      if sling.is_taut { "Let go to throw at {session.release.power}%." } else { {words} }
    </p>
    if session.is_flying {
      <button on.click={session.finish_flight()}>"Skip ahead"</button>
    } else {
      children()
    }
  </div>
}
