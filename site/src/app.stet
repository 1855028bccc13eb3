import ./views/controls { Controls }
import ./views/notebook { Bag, OpenPage }
import ./views/signs { Caption, HoleSign }
import ./views/stage { Stage }

view Page() {
  <main class="game light">
    <section class="course" aria-label="The course">
      <Stage/>
      <HoleSign/>
      <Caption/>
    </section>
    <Controls/>
    <aside class="notebook">
      <h1>"Discs from the Lost Box"</h1>
      <Bag/>
      <OpenPage/>
    </aside>
  </main>
}
