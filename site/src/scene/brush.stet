// What each part of the picture is painted with.
import browser
import math { tau }
import ../rules/geometry { Vector, toward }
import ./camera { Lens, Pixel }
import ./light { Light }

pub type Pen = CanvasRenderingContext2D

// `time` is in seconds, and moves the clouds, the leaves and the water.
pub data Brush { pen: Pen, lens: Lens, light: Light, time: F64 }

// Adds a shape on the ground to the pen's path.
pub fn Brush.add_patch(self, corners: [Vector]) {
  @add_line(@lens.outline(corners))
  @pen.close_path()
}

pub fn Brush.add_circle(self, center: Vector, radius: F64, sides: Int = 48) {
  @add_patch(List.filled_by(sides, i => center + toward(tau * F64(i) / F64(sides)) * radius))
}

pub fn Brush.add_line(self, pixels: [Pixel]) {
  for i, pixel in pixels {
    if i == 0 { @pen.move_to(pixel.x, pixel.y) } else { @pen.line_to(pixel.x, pixel.y) }
  }
}

pub fn Brush.fill(self, color: Str, add_shapes: fn()) {
  @pen.fill_style = color
  @pen.begin_path()
  add_shapes()
  @pen.fill()
}

pub fn Brush.stroke(self, color: Str, width: F64, add_shapes: fn()) {
  @pen.stroke_style = color
  @pen.line_width = width
  @pen.begin_path()
  add_shapes()
  @pen.stroke()
}

// Has `paint` draw something upright, in meters from its foot, with y going up.
pub fn Brush.stand(self, place: Vector, paint: fn()) {
  foot = @lens.project(place) else return
  @pen.save()
  @pen.transform(foot.scale, 0, 0, -foot.scale, foot.x, foot.y)
  paint()
  @pen.restore()
}

pub fn Brush.oval(self, color: Str, x: F64, y: F64, half_width: F64, half_height: F64) {
  @fill(color, () => @add_oval(x, y, half_width, half_height))
}

pub fn Brush.add_oval(self, x: F64, y: F64, half_width: F64, half_height: F64) {
  @pen.move_to(x + half_width, y)
  @pen.ellipse(x, y, half_width, half_height, 0, 0, tau)
}

pub fn Brush.polygon(self, color: Str, corners: [(F64, F64)]) {
  @fill(color, () => {
    for (x, y) in corners { @pen.line_to(x, y) }
  })
}

pub fn Brush.line(self, color: Str, width: F64, points: [(F64, F64)]) {
  @stroke(color, width, () => {
    for (x, y) in points { @pen.line_to(x, y) }
  })
}

// A number from 0 to 1 that looks random, but is always the same for the same two.
pub fn scatter(a: F64, b: F64) -> F64 {
  noise = (a * 12.9898 + b * 78.233).sin() * 43758.5453
  noise - noise.floor()
}
