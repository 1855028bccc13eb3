import widgets/dialog
import widgets/shortcuts
import ../keys
import ../save/saved_game

pub view Help(on.start_over) {
  action ask_to_start_over() {
    skip if running

    is_sure = await dialog.confirm(
      "Start over with a new box?",
      detail: "Your bag, notebook and scores will be gone for good.",
      accept: "Start over",
      is_destructive: true,
    )
    if not is_sure { return }
    await saved_game.start_over()
    await on.start_over()
  }

  <div class="help">
    <div>
      <h3>"Throwing"</h3>
      <p>
        "Reach the basket in as few strokes as you can. Drag back on the course for power and sideways to aim, then let go. The sliders do the same, and a click on the map aims there."
      </p>
      <p>
        "A disc curves toward its lower edge, so tilt it to bend round trees, or to work against its own habits. Putt gently, or the chains will spit it out."
      </p>
      <p>
        "Water costs a penalty stroke, and you play on from the last dry point that the disc crossed."
      </p>
      <p>
        "Once a round, press Mulligan to take back the throw that has just landed. Its stroke comes off and you throw again from the same spot, but the flight stays in your notebook. It's not for a try, or a throw into the basket or the water, and an unused one lapses with the round."
      </p>
    </div>
    <div>
      <h3>"Getting to know a disc"</h3>
      <p>
        "Each disc banks one way while it's fast, and fades the other way as it slows. Its looks tell you nothing, but it never changes, and there's no wind."
      </p>
      <p>
        "The notebook sketches every flight from above, with your aim pointing straight up. A cross marks one that hit something. Set up a throw much like an earlier one that touched nothing but the ground, and that one is traced on the grass."
      </p>
    </div>
    <div>
      <h3>"Tries and the trade"</h3>
      <p>
        "After every basket, you must trade one of your three discs. Each basket earns two tries first, or three if you were under par, counting penalties. Any that you don't use lapse at the trade."
      </p>
      <p>
        "Press Try on any card in the lost box, and throw that disc once on the meadow. It costs no stroke, and goes in the notebook. Going back without throwing spends nothing."
      </p>
      <p>
        "Pick two discs, and their clear flights, which touched nothing but the ground, are laid on the next hole's map. Drag on the map, or use its slider, to swing the aim and see whose curve fits."
      </p>
    </div>
    <div>
      <h3>"Keys"</h3>
      <shortcuts.Sheet commands={keys.commands}/>
    </div>
  </div>
  <footer><button on.click={ask_to_start_over()}>"Start over with a new box"</button></footer>
}
