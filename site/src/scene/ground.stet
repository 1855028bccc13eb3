// All that lies flat: the rough, the fairway, the ponds and the shadows.
import browser
import math { pi }
import ../rules/geometry { Vector, at, rounded, to_meters, toward }
import ../rules/hole { Hole, green_radius }
import ./brush { Brush, scatter }
import ./light { rgb }
import ./trees { paint_reflection }

pub fn paint_ground(brush: Brush, hole: Hole) {
  brush.pen.fill_style = brush.light.shade(rgb(0x4b7c3e))
  cover_ground(brush)
  paint_fairway(brush, hole)
  brush.fill(brush.light.shade(rgb(0x98c760)), () => {
    brush.add_circle(hole.basket.vector(), green_radius - 2.0)
  })

  paint_tee(brush)
  paint_shadows(brush, hole)
  paint_ponds(brush, hole)
  paint_undergrowth(brush, hole)
  paint_haze(brush)
}

pub fn paint_tee(brush: Brush) {
  brush.fill(brush.light.shade(rgb(0xc7b48e)), () => {
    brush.add_patch([at(-1.1, -1.2), at(-1.1, 1.0), at(1.1, 1.0), at(1.1, -1.2)])
  })
}

pub fn cover_ground(brush: Brush) {
  brush.pen.fill_rect(0, brush.lens.horizon, brush.lens.width, brush.lens.height)
}

// Its stripes are five meters wide, which helps in judging a distance.
fn paint_fairway(brush: Brush, hole: Hole) {
  brush.fill(brush.light.shade(rgb(0x7cb04f)), () => {
    for bend in hole.fairway { brush.add_circle(bend, hole.half_width) }
    for i in 1..hole.fairway.size {
      (from, to) = (hole.fairway[i - 1], hole.fairway[i])
      side = toward((to - from).heading() + pi / 2.0) * hole.half_width
      brush.add_patch([from - side, to - side, to + side, from + side])
    }
  })

  brush.pen.save()
  brush.pen.clip()
  brush.fill("#f4ffb018", () => {
    for stripe in -1..20 {
      (near, far) = (F64(stripe) * 10.0 + 5.0, F64(stripe) * 10.0 + 10.0)
      brush.add_patch([at(-60.0, near), at(-60.0, far), at(60.0, far), at(60.0, near)])
    }
  })

  brush.pen.restore()
}

fn paint_shadows(brush: Brush, hole: Hole) {
  for tree in hole.trees {
    center = tree.place + at(0.5, -1.0)
    if brush.lens.depth(center) > 90.0 or not brush.lens.sees(center, 6.0) { continue }
    brush.fill("#12352b30", () => brush.add_circle(center, tree.crown_radius(), sides: 28))
  }
}

fn paint_ponds(brush: Brush, hole: Hole) {
  brush.fill(brush.light.shade(rgb(0xd3c08a)), () => add_pools(brush, hole, 0.7))
  brush.fill(rgb(0x2b86a8).mixed(brush.light.sky, 0.35).css(), () => add_pools(brush, hole, 0.0))

  brush.pen.save()
  brush.pen.clip()
  for tree in hole.trees {
    if brush.lens.sees(tree.place, 5.0) and hole.is_near_water(tree.place, 9.0) {
      paint_reflection(brush, tree)
    }
  }

  for pool in hole.pools {
    paint_glints(brush, pool.center.vector(), to_meters(pool.radius))
  }

  brush.pen.restore()
}

fn add_pools(brush: Brush, hole: Hole, margin: F64) {
  for pool in hole.pools {
    brush.add_circle(pool.center.vector(), to_meters(pool.radius) + margin)
  }
}

fn paint_glints(brush: Brush, center: Vector, radius: F64) {
  for i in 0..16 {
    glint = F64(i)
    place = center + toward(glint * 2.4) * (radius * scatter(glint, center.y).sqrt())
    pixel = brush.lens.project(place) else continue
    reach = pixel.scale * 0.3 * (1.1 + (brush.time * 1.3 + glint).sin())
    brush.line("#ffffff60", 1.2, [(pixel.x - reach, pixel.y), (pixel.x + reach, pixel.y)])
  }
}

fn paint_undergrowth(brush: Brush, hole: Hole) {
  for place in places_ahead(brush) {
    if hole.is_near_water(place, 0.2) { continue }
    paint_tuft(brush, place, is_mown: hole.distance_from_fairway(place) < 0.0)
  }
}

// Tufts and flowers grow on a grid, of which only the part just in front of the camera is drawn.
pub fn places_ahead(brush: Brush) -> List<Vector> {
  var places = List<Vector>()
  spacing = 2.2
  middle = (brush.lens.eye + brush.lens.forward * 22.0) / spacing
  for row in -10..=10 {
    for column in -10..=10 {
      (x, y) = (F64(rounded(middle.x) + column), F64(rounded(middle.y) + row))
      place = at(x + scatter(x, y), y + scatter(y, x)) * spacing
      if brush.lens.sees(place, 0.3) and place.length() > 2.0 { places.push(place) }
    }
  }

  places
}

pub fn paint_tuft(brush: Brush, place: Vector, is_mown: Bool) {
  kind = scatter(place.x, place.y)
  height = if is_mown { 0.11 } else { 0.34 }
  brush.stand(place, () => {
    if kind < 0.25 {
      brush.oval(brush.light.shade(rgb(0xe3a33c)), 0.0, 0.0, 0.1, 0.035)
    } else {
      blades = [
        (-0.1, height * 0.7),
        (-0.03, 0.0),
        (0.0, height),
        (0.03, 0.0),
        (0.11, height * 0.8),
      ]
      brush.line(brush.light.shade(rgb(0x639a44)), 0.03, blades)
      if kind > 0.85 { brush.oval("#fff8e0", 0.0, height, 0.05, 0.04) }
    }
  })
}

pub fn paint_haze(brush: Brush) {
  lens = brush.lens
  end = lens.horizon + lens.camera.height * lens.focal_length / 20.0
  haze = brush.pen.create_linear_gradient(0, lens.horizon, 0, end)
  haze.add_color_stop(0, brush.light.haze.css(opacity: 0.72))
  haze.add_color_stop(0.3, brush.light.haze.css(opacity: 0.2))
  haze.add_color_stop(1, brush.light.haze.css(opacity: 0.0))
  brush.pen.fill_style = haze
  brush.pen.fill_rect(0, lens.horizon, lens.width, end - lens.horizon)
}
