// The map of the hole being played, with its throws so far. A click on it aims at that place.
import ../rules/aiming { usual_range }
import ../rules/geometry { toward }
import ../rules/notes { flights_on_hole }
import ../rules/physics { Frame }
import ../session
import ../sling
import ./base_map { AimLine, BaseMap, bearing_of, extent_of }
import ./svg { svg_points }

pub view HoleMap() {
  live lie = session.game.lie.vector()
  live extent = extent_of(session.game.hole, [@lie], 0.68)
  live color = session.game.looks(session.in_hand).plastic.color

  <BaseMap
    hole={session.game.hole}
    lie={@lie}
    extent={@extent}
    class="map"
    aria-label="A map of the hole"
    on.pointerup={
      if sling.is_pinching { return }
      session.set_release(aim: bearing_of(event, @extent, session.game.hole, session.game.lie))
    }
  >
    for i, flight in flights_on_hole(session.game) key i {
      <Track path={flight.path} color={session.game.looks(flight.disc).plastic.color}/>
    }
    if session.playback is some(playback) { <Track path={playback.path_so_far()} color={@color}/> }
    if session.can_throw {
      target = @lie + toward(session.heading) * usual_range(session.release.power)
      <AimLine from={@lie} to={target}/>
      <polyline class="tracing" stroke={@color} points={svg_points(session.traced_path)}/>
    }
  </BaseMap>
}

view Track(path: [Frame], color: Literal) {
  <polyline
    class="track"
    stroke={color}
    points={svg_points(path.map(frame => frame.spot.vector()))}
  />
}
