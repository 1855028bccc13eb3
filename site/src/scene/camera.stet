// Perspective for a 2D canvas. The camera always looks level, so upright things stay upright, and
// each can be drawn flat at one scale.
import math { pi, tau }
import ../rules/geometry { Vector, toward }

// Nothing nearer than this many meters is drawn.
const nearest = 1.0

pub data Camera { subject: Vector, heading: F64, setback: F64, height: F64 }

pub fn Camera.moved_toward(self, goal: Camera, share: F64) -> Camera {
  shortest_turn = (goal.heading - @heading + pi).floor_mod(tau) - pi
  Camera {
    subject: @subject + (goal.subject - @subject) * share,
    heading: @heading + shortest_turn * share,
    setback: @setback + (goal.setback - @setback) * share,
    height: @height + (goal.height - @height) * share,
  }
}

// The camera closes the same share of the gap in each second, whatever the frame rate.
pub fn Camera.following(self, goal: Camera, seconds: F64) -> Camera {
  @moved_toward(goal, 1.0 - (-4.5 * seconds).exp())
}

// A point on the canvas, with the number of pixels to a meter there.
pub data Pixel { x: F64, y: F64, scale: F64 }

// A camera that's been fitted to a canvas.
pub data Lens {
  camera: Camera,
  width: F64,
  height: F64,
  horizon: F64,
  focal_length: F64,
  eye: Vector,
  forward: Vector,
  right: Vector,
}

pub fn Lens.new(camera: Camera, width: F64, height: F64) -> Lens {
  focal_length = min(height * 1.08, width * 1.4)
  Lens {
    camera,
    width,
    height,
    horizon: height * 0.87 - focal_length * 0.47,
    focal_length,
    eye: camera.subject - toward(camera.heading) * camera.setback,
    forward: toward(camera.heading),
    right: toward(camera.heading + pi / 2.0),
  }
}

pub fn Lens.depth(self, place: Vector) -> F64 { (place - @eye).dot(@forward) }

pub fn Lens.project(self, place: Vector, height: F64 = 0.0) -> Pixel? {
  if @depth(place) < nearest { none } else { @pixel(place, height) }
}

fn Lens.pixel(self, place: Vector, height: F64) -> Pixel {
  scale = @focal_length / @depth(place)
  Pixel {
    x: @width / 2.0 + (place - @eye).dot(@right) * scale,
    y: @horizon + (@camera.height - height) * scale,
    scale,
  }
}

// Whether any of a thing with this radius could be in the picture.
pub fn Lens.sees(self, place: Vector, radius: F64) -> Bool {
  pixel = @project(place) else return false
  (pixel.x - @width / 2.0).abs() < @width / 2.0 + radius * pixel.scale
}

// The outline of a shape on the ground, cut off where it passes behind the camera.
pub fn Lens.outline(self, corners: [Vector]) -> List<Pixel> {
  var pixels = List<Pixel>()
  for i, corner in corners {
    next = corners[(i + 1) % corners.size]
    (room, next_room) = (@depth(corner) - nearest, @depth(next) - nearest)
    if room >= 0.0 { pixels.push(@pixel(corner, 0.0)) }
    if (room >= 0.0) != (next_room >= 0.0) {
      pixels.push(@pixel(corner + (next - corner) * (room / (room - next_room)), 0.0))
    }
  }

  pixels
}
