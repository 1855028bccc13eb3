// The hole from above, in meters. A click on it aims at that place.
import ../rules/game { Game }
import ../rules/geometry { Vector, at, rounded, to_meters, toward }
import ../rules/aiming { usual_range }
import ../rules/hole { Hole }
import ../rules/notes { flights_on_hole }
import ../rules/physics { Frame }
import ../session
import ./disc_page { svg_points }

const width_over_height = 0.68
const margin = 9.0

type Extent { left: F64, top: F64, width: F64, height: F64 }

// It takes in the whole fairway, and the player, wherever they've strayed.
fn extent_of(game: Game) -> Extent {
  var low = game.lie.vector(), high = game.lie.vector()
  for bend in game.hole.fairway {
    low = at(min(low.x, bend.x), min(low.y, bend.y))
    high = at(max(high.x, bend.x), max(high.y, bend.y))
  }

  (middle, span) = ((low + high) / 2.0, high - low + at(margin, margin) * 2.0)
  height = max(span.y, span.x / width_over_height)
  width = height * width_over_height
  Extent { left: middle.x - width / 2.0, top: middle.y + height / 2.0, width, height }
}

fn aim_at(event: PointerEvent, extent: Extent) {
  target = at(extent.left, extent.top) + at(event.x, -event.y) * (extent.width / event.width)
  to_basket = session.game.hole.to_basket(session.game.lie)
  bearing = (target - session.game.lie.vector()).turned(-to_basket.heading()).heading()
  session.set_release(aim: rounded(bearing.to_degrees()))
}

pub view HoleMap() {
  live extent = extent_of(session.game)
  live lie = session.game.lie.vector()
  live basket = session.game.hole.basket.vector()
  live dot = @extent.height / 55.0
  live color = session.game.looks(session.in_hand).plastic.color

  <svg
    class="map"
    viewBox="{@extent.left} {-@extent.top} {@extent.width} {@extent.height}"
    role="img"
    aria-label="A map of the hole"
    on.pointerup={aim_at(event, @extent)}
  >
    <Land hole={session.game.hole}/>
    for i, flight in flights_on_hole(session.game) key i {
      <Track path={flight.path} color={session.game.looks(flight.disc).plastic.color}/>
    }
    if session.playback is some(playback) { <Track path={playback.path_so_far()} color={@color}/> }
    if session.can_throw {
      target = @lie + toward(session.heading) * usual_range(session.release.power)
      <polyline class="aim" points={svg_points([@lie, target])}/>
      <polyline class="tracing" stroke={@color} points={svg_points(session.traced_path)}/>
    }
    <circle class="basket" cx={@basket.x} cy={-@basket.y} r={@dot * 1.2}/>
    <circle class="lie" cx={@lie.x} cy={-@lie.y} r={@dot}/>
  </svg>
}

view Land(hole: Hole) {
  <polyline class="fairway" stroke-width={hole.half_width * 2.0} points={svg_points(hole.fairway)}/>
  for i, pool in hole.pools key i {
    center = pool.center.vector()
    <circle class="water" cx={center.x} cy={-center.y} r={to_meters(pool.radius)}/>
  }
  for i, tree in hole.trees key i {
    <circle class="tree" cx={tree.place.x} cy={-tree.place.y} r={tree.crown_radius()}/>
  }
}

view Track(path: [Frame], color: Literal) {
  <polyline
    class="track"
    stroke={color}
    points={svg_points(path.map(frame => frame.spot.vector()))}
  />
}
