import ../rules/geometry { at }

const behind_tee = Camera { subject: at(0.0, 0.0), heading: 0.0, setback: 10.0, height: 5.0 }
const lens = Lens(behind_tee, 1000.0, 500.0)

test "a thing twice as far off is half the size, and nearer the horizon" {
  near = lens.project(at(2.0, 0.0)) else panic("it's in front")
  far = lens.project(at(2.0, 10.0)) else panic("it's in front")
  expect (near.x, near.scale, far.x, far.scale) == (608.0, 54.0, 554.0, 27.0)
  expect lens.horizon < far.y < near.y
}

test "what's behind the camera is cut off" {
  expect lens.project(at(0.0, -20.0)) is none
  outline = lens.outline([at(-5.0, 10.0), at(5.0, 10.0), at(0.0, -30.0)])
  expect outline.map(pixel => pixel.scale.round()) == [27.0, 27.0, 540.0, 540.0]
}

test "the camera turns the short way round" {
  halfway =
    Camera { ..behind_tee, heading: 3.0 }.moved_toward(Camera { ..behind_tee, heading: -3.0 }, 0.5)
  expect halfway.heading.is_near(pi, 1e-9)
}
