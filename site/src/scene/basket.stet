// The basket, and the pin that marks it from afar.
import browser
import ../rules/geometry { Vector }
import ../rules/physics { basket_radius, chains_bottom, chains_top }
import ./brush { Brush }

const steel = "#eef2f4"
const dark_steel = "#46545c"
const yellow = "#ffcf24"

pub fn paint_basket(brush: Brush, place: Vector) {
  rim = chains_bottom + 0.4
  brush.stand(place, () => {
    brush.oval("#12352b40", 0.1, 0.0, 0.7, 0.18)
    brush.line(dark_steel, 0.08, [(0.0, 0.0), (0.0, chains_top)])
    for link in -3..=3 {
      x = basket_radius * F64(link) / 3.0
      brush.stroke(steel, 0.035, () => {
        brush.pen.move_to(x * 0.85, chains_top - 0.1)
        brush.pen.quadratic_curve_to(x * 0.85, rim + 0.15, x * 0.1, rim)
      })

      brush.line(dark_steel, 0.03, [(x, rim), (x * 0.8, chains_bottom)])
    }

    floor = basket_radius * 0.8
    brush.line(dark_steel, 0.05, [(-floor, chains_bottom), (floor, chains_bottom)])
    brush.line(dark_steel, 0.06, [(-basket_radius, rim), (basket_radius, rim)])
    brush.line(yellow, 0.22, [(-floor, chains_top), (floor, chains_top)])
  })
}

// It's the same size at any distance, and shows through the trees.
pub fn paint_pin(brush: Brush, place: Vector) {
  tip = brush.lens.project(place, height: chains_top + 0.4) else return
  (x, y) = (tip.x, tip.y - 5.0 + 2.0 * (brush.time * 2.5).sin())
  corners = [(x, y), (x - 8.0, y - 14.0), (x + 8.0, y - 14.0), (x, y)]
  brush.line("#22331f", 4.0, corners)
  brush.polygon(yellow, corners)
}
