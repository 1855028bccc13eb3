import ./session
import ./views/controls { Controls }
import ./views/notebook { Bag, OpenPage }
import ./views/signs { Caption, HoleSign }
import ./views/stage { Stage }
import ./views/trade { HoleResult }

view Page() {
  <main id="game" tabindex="-1" class="game light">
    <section class="course" aria-label="The course">
      <Stage key={session.game.hole_index}/>
      <HoleSign/>
      if session.game.is_trade_due() { <HoleResult/> } else { <Caption/> }
    </section>
    <Controls/>
    <aside class="notebook">
      <h1>"Discs from the Lost Box"</h1>
      <Bag/>
      <OpenPage/>
    </aside>
  </main>
}
