// The end of a hole: its score, and then the trade.
import icons { Icon }
import widgets/dialog
import ../rules/disc { DiscId }
import ../rules/words { score_name }
import ../session
import ./disc_card { DiscCard }

pub view HoleResult() {
  var is_box_open = false
  live strokes = session.game.strokes

  <section class="result">
    <h2>{score_name(@strokes, session.game.hole.par)}</h2>
    <p>"{@strokes.with_noun("stroke", "strokes")} on a par {session.game.hole.par}."</p>
    <button class="primary" autofocus on.click={@is_box_open = true}>"Open the lost box"</button>
  </section>
  if @is_box_open { <LostBox on.close={@is_box_open = false}/> }
}

view LostBox(on.close) {
  var given: DiscId? = none
  var taken: DiscId? = none

  <dialog.Dialog class="spread" aria-label="The lost box" on.close={on.close()}>
    <hgroup>
      <h2>"The lost box"</h2>
      <p>"Leave one, take one. A disc that you leave may turn up again, and you keep its notes."</p>
    </hgroup>
    <div class="sides">
      <Choice
        legend="Leave one from your bag"
        group="given"
        discs={session.game.bag}
        chosen={edit @given}
      />
      <Choice
        legend="Take one from the box"
        group="taken"
        discs={session.game.offers}
        chosen={edit @taken}
      />
    </div>
    <footer>
      <button class="ghost" on.click={on.close()}>"Back"</button>
      if (@given, @taken) is (some(given), some(taken)) {
        <button class="primary" on.click={trade(given, taken)}>
          <Icon name={icons.arrow_left_right}/>
          "Trade {name_of(given)} for {name_of(taken)}"
        </button>
      } else {
        <button disabled>"Pick one of each"</button>
      }
    </footer>
  </dialog.Dialog>
}

view Choice(legend: Str, group: Literal, discs: [DiscId], edit chosen: DiscId?) {
  <fieldset class={group}>
    <legend>{legend}</legend>
    <div class="cards">
      for disc in discs {
        <label>
          <input
            type="radio"
            name={group}
            aria-label="Choose {name_of(disc)}"
            checked={@chosen == disc}
            on.change={@chosen = disc}
          />
          <DiscCard disc={disc}/>
        </label>
      }
    </div>
  </fieldset>
}

fn name_of(disc: DiscId) -> Text { session.game.looks(disc).name() }

fn trade(given: DiscId, taken: DiscId) {
  session.trade(given, taken)
  Window.focus("game")
}
