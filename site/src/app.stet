import ./views/controls { Controls }
import ./views/signs { Caption, HoleSign }
import ./views/stage { Stage }

view Page() {
  <main class="game light">
    <section class="course" aria-label="The course">
      <Stage/>
      <HoleSign/>
      <Caption/>
    </section>
    <Controls/>
  </main>
}
