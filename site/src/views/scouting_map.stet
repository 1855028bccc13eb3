// The map of the next hole, with noted flights laid on it from the tee. A drag swings their aim.
import ../rules/flight { Flight }
import ../rules/geometry { Vector, at, toward }
import ../rules/hole { Hole, tee }
import ../rules/notes { meters_flown, tracing }
import ../rules/physics { Aim, launch_heading }
import ../session
import ./base_map { AimLine, BaseMap, Extent, bearing_of, extent_of }
import ./svg { svg_points }

pub view ScoutingMap(hole: Hole, flights: [Flight], edit aim: Aim) {
  var is_dragging = false
  live heading = launch_heading(hole, tee, 0)

  // It doesn't follow the aim, or the map would slide about under the pointer.
  live extent = extent_of(hole, room_for(flights, @heading), 1.0)

  fn swing(event: PointerEvent) {
    if @is_dragging { @aim = bearing_of(event, @extent, hole, tee).clamp(-90, 90) }
  }

  <BaseMap
    hole={hole}
    lie={tee.vector()}
    extent={@extent}
    class="scouting"
    aria-label="A map of {hole.name}, with {flights.size.with_noun("flight", "flights")} laid on it"
    on.pointerdown={@is_dragging = event.button == 0}
    on.pointermove={swing(event)}
    on.pointerup={
      swing(event)
      @is_dragging = false
    }
    on.pointercancel={@is_dragging = false}
  >
    // They're laid once and turned together, since a long game may have hundreds.
    <g class="swung" transform="rotate({@aim})">
      <AimLine from={tee.vector()} to={toward(@heading) * @extent.height * 2.0}/>
      for i, flight in flights key i {
        <Laid
          path={tracing(flight, tee.vector(), @heading)}
          color={session.game.looks(flight.disc).plastic.color}
          extent={@extent}
        />
      }
    </g>
  </BaseMap>
}

// Where the flights go when they're aimed at the basket, and how far up the map each could be
// swung.
fn room_for(flights: [Flight], heading: F64) -> List<Vector> {
  flights.flat_map(
    flight => tracing(flight, tee.vector(), heading) + [at(0.0, F64(meters_flown(flight)))]
  )
}

// Some discs are much the color of the grass, so a path has a dark edge.
view Laid(path: [Vector], color: Literal, extent: Extent) {
  live points = svg_points(path)

  end = path.last() else return

  <g class="laid">
    <polyline class="edge" points={@points}/>
    <polyline class="path" stroke={color} points={@points}/>
    <circle cx={end.x} cy={-end.y} r={extent.height / 80.0} fill={color}/>
  </g>
}
