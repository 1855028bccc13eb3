// What the next hole asks for, and how the picked discs have flown.
import ../rules/disc { DiscId }
import ../rules/geometry { rounded }
import ../rules/hole { tee }
import ../rules/notes { flights_of, flights_to_compare }
import ../rules/physics { Aim }
import ../rules/words { sideways }
import ../session
import ./dial { Dial }
import ./scouting_map { ScoutingMap }

pub view NextHole(given: DiscId?, taken: DiscId?, edit aim: Aim) {
  live hole = session.game.next_hole()
  live flights = flights_to_compare(session.game.notebook, given, taken)

  <section class="next-hole dark" aria-label="The next hole">
    <hgroup>
      <h3>"Next: {@hole.name}"</h3>
      <p>"Par {@hole.par}, {rounded(@hole.to_basket(tee).length())} m"</p>
    </hgroup>
    <ScoutingMap hole={@hole} flights={@flights} aim={edit @aim}/>
    <Dial
      class="swing"
      name="Swing the aim"
      low={-90}
      high={90}
      level={@aim}
      reading={sideways(@aim, "°", "at the basket")}
      on.set={@aim = value}
    />
    <ul>
      for picked in [given, taken].filter_map(disc => disc) {
        looks = session.game.looks(picked)
        count = flights_of(@flights, picked).size
        <li>
          <span class="swatch" style.background-color={looks.plastic.color}></span>
          "{looks.name()}: {count.with_noun("clear flight", "clear flights")}"
        </li>
      }
      if given is none or taken is none { <li>"Pick a disc to lay its flights here."</li> }
    </ul>
  </section>
}
