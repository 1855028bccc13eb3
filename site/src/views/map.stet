// Holes from above, in meters. A click on a map aims at that place.
import ../rules/flight { Flight }
import ../rules/geometry { Spot, Vector, at, rounded, to_meters, toward }
import ../rules/aiming { usual_range }
import ../rules/hole { Hole, tee }
import ../rules/notes { flights_on_hole, meters_flown, tracing }
import ../rules/physics { Aim, Frame, launch_heading }
import ../session
import ../sling
import ./svg { svg_points }

const margin = 9.0

type Extent { left: F64, top: F64, width: F64, height: F64 }

// It takes in the whole fairway, and these places too.
fn extent_of(hole: Hole, places: [Vector], width_over_height: F64) -> Extent {
  var low = tee.vector(), high = tee.vector()
  for place in hole.fairway + places {
    low = at(min(low.x, place.x), min(low.y, place.y))
    high = at(max(high.x, place.x), max(high.y, place.y))
  }

  (middle, span) = ((low + high) / 2.0, high - low + at(margin, margin) * 2.0)
  height = max(span.y, span.x / width_over_height)
  width = height * width_over_height
  Extent { left: middle.x - width / 2.0, top: middle.y + height / 2.0, width, height }
}

fn Extent.view_box(self) -> Text { "{@left} {-@top} {@width} {@height}" }

// How many degrees right of the basket the pointer is, as seen from some spot.
fn bearing_of(event: PointerEvent, extent: Extent, hole: Hole, from: Spot) -> Int {
  target = at(extent.left, extent.top) + at(event.x, -event.y) * (extent.width / event.width)
  rounded((target - from.vector()).turned(-hole.to_basket(from).heading()).heading().to_degrees())
}

pub view HoleMap() {
  live lie = session.game.lie.vector()
  live extent = extent_of(session.game.hole, [@lie], 0.68)
  live color = session.game.looks(session.in_hand).plastic.color

  <svg
    class="map"
    viewBox={@extent.view_box()}
    role="img"
    aria-label="A map of the hole"
    on.pointerup={
      if sling.is_pinching { return }
      session.set_release(aim: bearing_of(event, @extent, session.game.hole, session.game.lie))
    }
  >
    <Land hole={session.game.hole}/>
    for i, flight in flights_on_hole(session.game) key i {
      <Track path={flight.path} color={session.game.looks(flight.disc).plastic.color}/>
    }
    if session.playback is some(playback) { <Track path={playback.path_so_far()} color={@color}/> }
    if session.can_throw {
      target = @lie + toward(session.heading) * usual_range(session.release.power)
      <polyline class="aim" points={svg_points([@lie, target])}/>
      <polyline class="tracing" stroke={@color} points={svg_points(session.traced_path)}/>
    }
    <Ends lie={@lie} basket={session.game.hole.basket.vector()} extent={@extent}/>
  </svg>
}

// A hole that's still to come, with noted flights laid on it from the tee. A drag swings their aim.
pub view ScoutingMap(hole: Hole, flights: [Flight], edit aim: Aim) {
  var is_dragging = false
  live heading = launch_heading(hole, tee, 0)

  // It doesn't follow the aim, or the map would slide about under the pointer.
  live extent = extent_of(hole, room_for(flights, @heading), 1.0)

  fn swing(event: PointerEvent) {
    if @is_dragging { @aim = bearing_of(event, @extent, hole, tee).clamp(-90, 90) }
  }

  <svg
    class="scouting"
    viewBox={@extent.view_box()}
    role="img"
    aria-label="A map of {hole.name}, with {flights.size.with_noun("flight", "flights")} laid on it"
    on.pointerdown={@is_dragging = event.button == 0}
    on.pointermove={swing(event)}
    on.pointerup={
      swing(event)
      @is_dragging = false
    }
    on.pointercancel={@is_dragging = false}
  >
    <Land hole={hole}/>
    // They're laid once and turned together, since a long game may have hundreds.
    <g class="swung" transform="rotate({@aim})">
      <polyline
        class="aim"
        points={svg_points([tee.vector(), toward(@heading) * @extent.height * 2.0])}
      />
      for i, flight in flights key i {
        <Laid
          path={tracing(flight, tee.vector(), @heading)}
          color={session.game.looks(flight.disc).plastic.color}
          extent={@extent}
        />
      }
    </g>
    <Ends lie={tee.vector()} basket={hole.basket.vector()} extent={@extent}/>
  </svg>
}

// Where the flights go when they're aimed at the basket, and how far up the map each could be
// swung.
fn room_for(flights: [Flight], heading: F64) -> List<Vector> {
  flights.flat_map(
    flight => tracing(flight, tee.vector(), heading) + [at(0.0, F64(meters_flown(flight)))]
  )
}

// Some discs are much the color of the grass, so a path has a dark edge.
view Laid(path: [Vector], color: Literal, extent: Extent) {
  live points = svg_points(path)

  end = path.last() else return

  <g class="laid">
    <polyline class="edge" points={@points}/>
    <polyline class="path" stroke={color} points={@points}/>
    <circle cx={end.x} cy={-end.y} r={extent.height / 80.0} fill={color}/>
  </g>
}

view Ends(lie: Vector, basket: Vector, extent: Extent) {
  dot = extent.height / 55.0

  <circle class="basket" cx={basket.x} cy={-basket.y} r={dot * 1.2}/>
  <circle class="lie" cx={lie.x} cy={-lie.y} r={dot}/>
}

view Land(hole: Hole) {
  <polyline class="fairway" stroke-width={hole.half_width * 2.0} points={svg_points(hole.fairway)}/>
  for i, pool in hole.pools key i {
    center = pool.center.vector()
    <circle class="water" cx={center.x} cy={-center.y} r={to_meters(pool.radius)}/>
  }
  for i, tree in hole.trees key i {
    <circle class="tree" cx={tree.place.x} cy={-tree.place.y} r={tree.crown_radius()}/>
  }
}

view Track(path: [Frame], color: Literal) {
  <polyline
    class="track"
    stroke={color}
    points={svg_points(path.map(frame => frame.spot.vector()))}
  />
}
