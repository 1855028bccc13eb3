// The player, seen from behind, and the line that they're aiming along.
import browser
import ../rules/aiming { usual_range }
import ../rules/geometry { Vector, at, rounded }
import ../rules/physics { Release, release_height }
import ./brush { Brush }
import ./flying { paint_plastic }
import ./light { rgb }

pub data Stance { place: Vector, heading: F64, release: Release, color: Text }

// The arrows run straight, and as far as a middling disc would go. They give nothing away.
pub fn paint_aim(brush: Brush, stance: Stance) {
  range = usual_range(stance.release.power)
  count = max(2, rounded(range.sqrt() * 1.7))
  for i in 1..=count {
    along = 0.6 + range * (F64(i) / F64(count)).pow(1.5)
    size = 0.24 + along * 0.014
    chevron = [at(-1.0, -2.4), at(0.0, 0.0), at(1.0, -2.4), at(0.0, -1.5)]
    corners =
      chevron.map(corner => stance.place + (corner * size + at(0.0, along)).turned(stance.heading))
    brush.fill("#ffffffb8", () => brush.add_patch(corners))
  }
}

// An earlier flight, as a dotted line on the grass with a ring where it stopped.
pub fn paint_tracing(brush: Brush, path: [Vector], color: Str) {
  end = path.last() else return
  for i in 2..path.size by 3 {
    dot = brush.lens.project(path[i]) else continue
    size = 1.2 + dot.scale * 0.05
    brush.oval("#1d2a22a0", dot.x, dot.y, size + 1.0, size * 0.7 + 1.0)
    brush.oval(color, dot.x, dot.y, size, size * 0.7)
  }

  brush.stroke(color, 2.0, () => brush.add_circle(end, 0.9))
}

pub fn paint_player(brush: Brush, stance: Stance, has_thrown: Bool) {
  windup = if has_thrown { -0.3 } else { F64(stance.release.power) / 100.0 }
  brush.stand(stance.place, () => {
    brush.oval("#12352b40", -0.6, 0.0, 0.55, 0.14)
    hand = (windup * 0.12, release_height - windup * 0.22)
    sleeve = brush.light.shade(rgb(0xb8402f))
    brush.line(sleeve, 0.13, [(-0.48, 1.3), (-0.3, hand.1 - 0.05), (hand.0 - 0.2, hand.1)])
    if not has_thrown {
      paint_plastic(brush, stance.color, hand.0, hand.1, F64(stance.release.tilt).to_radians())
    }

    brush.oval(brush.light.shade(rgb(0xd9a074)), hand.0 - 0.2, hand.1, 0.065, 0.065)
    brush.pen.transform(1, 0, windup * 0.07, 1.0 - windup * 0.04, -0.7, 0)
    paint_body(brush)
  })
}

fn paint_body(brush: Brush) {
  light = brush.light
  brush.line(light.shade(rgb(0x2f4058)), 0.17, [(-0.2, 0.1), (-0.1, 0.8), (0.1, 0.8), (0.22, 0.14)])
  brush.oval(light.shade(rgb(0x4a3022)), -0.21, 0.05, 0.12, 0.07)
  brush.oval(light.shade(rgb(0x4a3022)), 0.24, 0.09, 0.12, 0.07)
  brush.line(light.shade(rgb(0xb8402f)), 0.13, [(-0.18, 1.32), (-0.34, 1.05), (-0.32, 0.85)])
  brush.line(light.shade(rgb(0xd14f38)), 0.46, [(0.0, 0.95), (0.0, 1.22)])
  brush.line(light.shade(rgb(0xe8d3a2)), 0.3, [(0.0, 1.0), (0.0, 1.17)])
  brush.line(light.shade(rgb(0x9a7b4c)), 0.03, [(-0.13, 1.13), (0.13, 1.13)])
  brush.oval(light.shade(rgb(0x4a3022)), 0.0, 1.56, 0.15, 0.16)
  brush.oval(light.shade(rgb(0x1f6670)), 0.0, 1.66, 0.16, 0.12)
  brush.oval(light.shade(rgb(0xf7efd8)), 0.0, 1.8, 0.05, 0.05)
}
