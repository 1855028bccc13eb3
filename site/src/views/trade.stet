// The end of a hole: its score, and then the trade.
import icons { Icon }
import ../focus
import ../rules/disc { DiscId }
import ../rules/hole { hole_number, holes_per_round }
import ../rules/physics { Aim }
import ../rules/words { score_name }
import ../session
import ./disc_card { DiscCard }
import ./leaf { Leaf }
import ./next_hole { NextHole }
import ./scorecard { Scorecard }

type Stop = basket | clubhouse | lost_box

pub view HoleResult() {
  var stop = Stop.basket
  live strokes = session.game.strokes

  if not session.is_on_meadow {
    <section class="result">
      <h2>{score_name(@strokes, session.game.hole.par)}</h2>
      <p>"{@strokes.with_noun("stroke", "strokes")} on a par {session.game.hole.par}."</p>
      if hole_number(session.game.hole_index) == holes_per_round {
        <button class="primary" autofocus on.click={@stop = :clubhouse}>"Add up the round"</button>
      } else {
        <button class="primary" autofocus on.click={@stop = :lost_box}>"Open the lost box"</button>
      }
    </section>
  }
  if @stop == :clubhouse {
    <Leaf title="That's round {session.round}" on.close={@stop = :basket}>
      <Scorecard/>
      <p>"One more trade, and your bag and notebook go on to the next round."</p>
      <footer>
        <button class="primary" autofocus on.click={@stop = :lost_box}>"Open the lost box"</button>
      </footer>
    </Leaf>
  }
  if @stop == :lost_box { <LostBox on.close={@stop = :basket}/> }
}

view LostBox(on.close) {
  var given: DiscId? = none
  var taken: DiscId? = none
  var tried: DiscId? = none
  var aim: Aim = 0

  fn try_out(disc: DiscId) {
    @tried = disc
    session.go_to_meadow(disc)
    focus.give_back()
  }

  // The box waits unseen, so that it keeps what has been picked.
  if session.is_on_meadow { return }

  <Leaf title="The lost box" is_wide={true} on.close={on.close()}>
    <div class="contents">
      <p>
        "Leave one, take one. You can try any of them first. A disc that you leave may turn up again, and you keep its notes."
      </p>
      <div class="sides">
        <Choice
          legend="Leave one from your bag"
          group="given"
          discs={session.game.bag}
          chosen={edit @given}
          tried={@tried}
          on.try_out={try_out(value)}
        />
        <Choice
          legend="Take one from the box"
          group="taken"
          discs={session.game.offers}
          chosen={edit @taken}
          tried={@tried}
          on.try_out={try_out(value)}
        />
        <NextHole given={@given} taken={@taken} aim={edit @aim}/>
      </div>
    </div>
    <footer>
      <p class="tries" role="status">"{session.game.tries_left.with_noun("try", "tries")} left"</p>
      if (@given, @taken) is (some(given), some(taken)) {
        <button class="primary" on.click={trade(given, taken)}>
          <Icon name={icons.arrow_left_right}/>
          "Trade {name_of(given)} for {name_of(taken)}"
        </button>
      } else {
        <button disabled>"Pick one of each"</button>
      }
    </footer>
  </Leaf>
}

// Coming back from the meadow, the focus starts at the card of the disc that was `tried`.
view Choice(
  legend: Str,
  group: Literal,
  discs: [DiscId],
  edit chosen: DiscId?,
  tried: DiscId?,
  on.try_out: DiscId,
) {
  <fieldset class={group}>
    <legend>{legend}</legend>
    <div class="cards">
      for disc in discs {
        <div class="pocket" tabindex="-1" autofocus={tried == disc}>
          <label>
            <input
              type="radio"
              name={group}
              aria-label="Choose {name_of(disc)}"
              checked={@chosen == disc}
              on.change={@chosen = disc}
            />
            <DiscCard disc={disc} can_spread={true}/>
          </label>
          <button
            class="small"
            aria-label="Try {name_of(disc)}"
            disabled={session.game.tries_left == 0}
            on.click={on.try_out(disc)}
          >
            "Try"
          </button>
        </div>
      }
    </div>
  </fieldset>
}

fn name_of(disc: DiscId) -> Text { session.game.looks(disc).name() }

fn trade(given: DiscId, taken: DiscId) {
  session.trade(given, taken)
  focus.give_back()
}
