import ../rules/geometry { Vector }

// In an SVG, y points down.
pub fn svg_points(points: [Vector]) -> Text {
  points.map(point => "{point.x.to_fixed(2)},{(-point.y).to_fixed(2)}").join(" ")
}
