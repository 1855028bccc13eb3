// The meadow where discs are tried: mown rings, their markers, wildflowers and a far line of trees.
import browser
import math { tau }
import ../rules/geometry { Vector, at, toward }
import ../rules/tree { Species, Tree }
import ./brush { Brush, scatter }
import ./ground { cover_ground, paint_haze, paint_tee, paint_tuft, places_ahead }
import ./light { rgb }

// These are in meters from where the player stands.
const ring_spacing = 25
const ring_count = 4
const edge_of_woods = 118.0

// These are only scenery, and stand where no disc gets to.
pub const tree_line: List<Tree> = List.filled_by(420, i => {
  (row, count) = (F64(i % 3), F64(i))
  heading = tau * (count + 2.0 * scatter(count, 1.0)) / 420.0
  Tree {
    place: toward(heading) * (edge_of_woods + row * 9.0 + 6.0 * scatter(count, 2.0)),
    species: [Species.oak, :birch, :pine, :pine][(scatter(count, 3.0) * 4.0).to_int_clamped(0, 3)],
    height: 9.0 + row * 2.5 + 6.0 * scatter(count, 4.0),
  }
})

pub data Marker { place: Vector, meters: Int }

// Each ring has a marker every 30°. They're staggered, so that none hides another.
pub const markers: List<Marker> = List.filled_by(ring_count * 12, i => {
  meters = (i / 12 + 1) * ring_spacing
  degrees = F64(i % 12) * 30.0 + [-15.0, 10.0, -6.0, 4.0][i / 12]
  Marker { place: toward(degrees.to_radians()) * F64(meters), meters }
})

pub fn paint_meadow(brush: Brush) {
  brush.pen.fill_style = brush.light.shade(rgb(0x4b7c3e))
  cover_ground(brush)
  paint_mown_rings(brush)
  paint_drifts(brush)
  for ring in 1..=ring_count { paint_chalk_ring(brush, F64(ring * ring_spacing)) }
  paint_tee(brush)
  for place in places_ahead(brush) {
    paint_tuft(brush, place, is_mown: scatter(place.y, place.x) < 0.4)
  }

  paint_haze(brush)
}

// As on a fairway, the stripes are five meters wide.
fn paint_mown_rings(brush: Brush) {
  for stripe in reverse 1..=22 {
    grass = rgb(if stripe % 2 == 0 { 0x7cb04f } else { 0x8aba58 })
    brush.fill(brush.light.shade(grass), () => {
      brush.add_circle(at(0.0, 0.0), F64(stripe) * 5.0, sides: 72)
    })
  }
}

fn paint_chalk_ring(brush: Brush, radius: F64) {
  // A farther line is wider, or it would be too thin to see.
  half_width = 0.1 + radius * radius / 11_000.0
  brush.fill(brush.light.shade(rgb(0xfffdf0)), () => {
    for side in 0..96 {
      (from, to) = (toward(tau * F64(side) / 96.0), toward(tau * F64(side + 1) / 96.0))
      (near, far) = (radius - half_width, radius + half_width)
      brush.add_patch([from * near, from * far, to * far, to * near])
    }
  })
}

const petals = [rgb(0xfff8e0), rgb(0xffd84a), rgb(0xb9a4f0), rgb(0xf2795c)]

// Flowers grow in drifts, each of one kind. There are none straight ahead, where they could be
// taken for a tracing's dots.
fn paint_drifts(brush: Brush) {
  for i in 0..260 {
    drift = F64(i)
    center = toward(drift * 2.4) * (9.0 + 97.0 * (drift / 260.0).pow(1.3))
    if center.x.abs() < 5.0 or not brush.lens.sees(center, 3.0) { continue }
    brush.fill("#2f6b3024", () => brush.add_circle(center, 2.2, sides: 14))
    brush.fill(brush.light.shade(petals[i % petals.size]), () => {
      for flower in 0..22 {
        place = center + toward(F64(flower) * 2.4) * (2.1 * scatter(F64(flower), drift).sqrt())
        head = brush.lens.project(place, height: 0.15) else continue
        size = max(0.7, head.scale * 0.06)
        brush.add_oval(head.x, head.y, size, size * 0.75)
      }
    })
  }
}

// A board on a post, under a pennant. A far one is drawn larger than life, so that it can be read.
pub fn paint_marker(brush: Brush, marker: Marker) {
  foot = brush.lens.project(marker.place) else return

  // It fades as it comes between the camera and the disc, as a tree does.
  beyond_subject = brush.lens.depth(marker.place) - brush.lens.camera.setback
  unit = max(foot.scale * 0.05, 0.85)
  (pen, light) = (brush.pen, brush.light)
  pen.save()
  pen.global_alpha = (1.0 + (beyond_subject + 2.0) / 3.0).clamp(0.0, 1.0)
  pen.transform(unit, 0, 0, unit, foot.x, foot.y)
  brush.oval("#12352b40", 2.0, 0.0, 14.0, 2.0)
  brush.line(light.shade(rgb(0x59402e)), 2.2, [(0.0, 0.0), (0.0, -42.0)])
  flutter = 1.5 * (brush.time * 3.0 + marker.place.x).sin()
  brush.polygon(light.shade(rgb(0xffcf24)), [(1.0, -42.0), (14.0, -37.0 + flutter), (1.0, -32.0)])
  board = [(-22.0, -28.0), (22.0, -28.0), (22.0, -10.0), (-22.0, -10.0), (-22.0, -28.0)]
  brush.line(light.shade(rgb(0x59402e)), 3.0, board)
  brush.polygon("#faf4e4", board)
  pen.fill_style = "#182e25"
  pen.font = "bold 13px sans-serif"
  pen.text_align = :center
  pen.fill_text("{marker.meters} m", 0, -14.5)
  pen.restore()
}
