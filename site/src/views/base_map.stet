// What both maps are made from: a hole from above, in meters.
import ../rules/geometry { Spot, Vector, at, rounded, to_meters }
import ../rules/hole { Hole, tee }
import ./svg { svg_points }

const margin = 9.0

pub data Extent { left: F64, top: F64, width: F64, height: F64 }

// It takes in the whole fairway, and these places too.
pub fn extent_of(hole: Hole, places: [Vector], width_over_height: F64) -> Extent {
  var low = tee.vector(), high = tee.vector()
  for place in hole.fairway + places {
    low = at(min(low.x, place.x), min(low.y, place.y))
    high = at(max(high.x, place.x), max(high.y, place.y))
  }

  (middle, span) = ((low + high) / 2.0, high - low + at(margin, margin) * 2.0)
  height = max(span.y, span.x / width_over_height)
  width = height * width_over_height
  Extent { left: middle.x - width / 2.0, top: middle.y + height / 2.0, width, height }
}

fn Extent.view_box(self) -> Text { "{@left} {-@top} {@width} {@height}" }

// How many degrees right of the basket the pointer is, as seen from some spot.
pub fn bearing_of(event: PointerEvent, extent: Extent, hole: Hole, from: Spot) -> Int {
  target = at(extent.left, extent.top) + at(event.x, -event.y) * (extent.width / event.width)
  rounded((target - from.vector()).turned(-hole.to_basket(from).heading()).heading().to_degrees())
}

// What a map adds lies over the land, and under the dots for the basket and the player.
pub view BaseMap(hole: Hole, lie: Vector, extent: Extent, children: view(), ...svg) {
  (basket, dot) = (hole.basket.vector(), extent.height / 55.0)

  <svg viewBox={extent.view_box()} role="img" ...>
    <Land hole={hole}/>
    children()
    <circle class="basket" cx={basket.x} cy={-basket.y} r={dot * 1.2}/>
    <circle class="lie" cx={lie.x} cy={-lie.y} r={dot}/>
  </svg>
}

pub view AimLine(from: Vector, to: Vector) {
  <polyline class="aim" points={svg_points([from, to])}/>
}

view Land(hole: Hole) {
  <polyline class="fairway" stroke-width={hole.half_width * 2.0} points={svg_points(hole.fairway)}/>
  for i, pool in hole.pools key i {
    center = pool.center.vector()
    <circle class="water" cx={center.x} cy={-center.y} r={to_meters(pool.radius)}/>
  }
  for i, tree in hole.trees key i {
    <circle class="tree" cx={tree.place.x} cy={-tree.place.y} r={tree.crown_radius()}/>
  }
}
