// A disc in the air, with its trail and whatever it knocks loose.
import browser
import math { tau }
import ../rules/geometry { to_meters }
import ../rules/physics { Frame, Touch }
import ./brush { Brush, scatter }
import ./playback { Bump, Pose }

// It's drawn larger than life, so that it can be followed.
const disc_radius = 0.32

pub fn paint_disc(brush: Brush, pose: Pose, color: Str) {
  brush.stand(pose.place, () => {
    brush.oval("#12352b55", 0.0, 0.0, disc_radius, disc_radius * 0.35)
    paint_plastic(brush, color, 0.0, pose.height + 0.05, pose.bank)
  })
}

pub fn paint_plastic(brush: Brush, color: Str, x: F64, y: F64, bank: F64) {
  brush.pen.save()
  brush.pen.translate(x, y)
  brush.pen.rotate(-bank)
  brush.pen.scale(disc_radius, disc_radius)
  brush.oval("#1d2a22", 0.0, -0.07, 1.05, 0.42)
  brush.oval(color, 0.0, 0.0, 1.0, 0.34)
  brush.stroke("#ffffff90", 0.06, () => brush.add_oval(0.0, 0.03, 0.58, 0.17))
  brush.pen.restore()
}

// Faint posts join the trail to its shadow, which shows how high the disc was.
pub fn paint_trail(brush: Brush, path: [Frame], color: Str) {
  brush.stroke("#12352b38", 2.0, () => {
    brush.add_line(path.filter_map(frame => brush.lens.project(frame.spot.vector())))
  })

  brush.stroke("#ffffff38", 1.0, () => {
    for i in 0..path.size by 5 {
      heights = [0.0, to_meters(path[i].height)]
      brush.add_line(
        heights.filter_map(height => brush.lens.project(path[i].spot.vector(), height: height))
      )
    }
  })

  brush.stroke("#ffffff80", 5.5, () => add_path(brush, path))
  brush.stroke(color, 3.0, () => add_path(brush, path))
}

fn add_path(brush: Brush, path: [Frame]) {
  brush.add_line(
    path.filter_map(
      frame => brush.lens.project(frame.spot.vector(), height: to_meters(frame.height))
    )
  )
}

// The color of the bits that fly up, how many there are, and their speed.
table debris(touch: Touch) -> (Str, Int, F64) {
  :leaves         => ("#c9d64a", 16, 2.5)
  :trunk          => ("#d9b98a", 9, 2.5)
  :water          => ("#e8faff", 26, 3.5)
  :basket         => ("#ffe14d", 40, 5.0)
  :chains         => ("#ffffff", 8, 3.0)
  :ground or :air => ("#d5e89a", 8, 1.6)
}

pub fn paint_bump(brush: Brush, bump: Bump) {
  if bump.age >= 1.0 { return }
  (color, count, speed) = debris(bump.frame.touch)
  brush.stand(bump.frame.spot.vector(), () => {
    brush.pen.global_alpha = 1.0 - bump.age * bump.age
    for bit in 0..count {
      angle = F64(bit) / F64(count) * tau / 2.0
      reach = speed * (0.4 + scatter(F64(bit), speed)) * bump.age
      height = to_meters(bump.frame.height) + reach * angle.sin() - 3.0 * bump.age * bump.age
      brush.oval(color, reach * angle.cos() * 0.6, max(height, 0.0), 0.07, 0.05)
    }

    if bump.frame.touch != :water { return }
    for ring in 1..=3 {
      radius = 0.2 + bump.age * F64(ring) * 0.8
      brush.stroke(color, 0.04, () => brush.add_oval(0.0, 0.0, radius, radius * 0.35))
    }
  })
}
