// These take places from the rules, and look at what the canvas has there.
import math { tau }
import test_tabs { BrowserTab, TestColor, css, wait }
import ../helpers { canvas, open_box_after, open_game, throw }
import ../rules/game { Game }
import ../rules/geometry { Vector, at, to_meters, toward }
import ../rules/hole { Hole, tee }
import ../rules/journal { Move }
import ../rules/physics { Release }
import ../rules/positions { birdie, game_after, on_tee }
import ../rules/water { is_wet }

with test_tabs

// It's long enough for the camera to come to rest.
const settling_time = 3s

// Where the camera goes while the player aims at the basket.
fn camera_for(game: Game) -> Camera {
  heading = game.hole.to_basket(game.lie).heading()
  stance = Stance { place: game.lie.vector(), heading, release: Release { power: 1 }, color: "" }
  Scene { venue: :hole(game.hole, game.lie), stance, tracing: [], playback: none }.best_camera()
}

fn lens_of(tab: BrowserTab, camera: Camera) -> Lens {
  box = tab.bounding_box(canvas)
  Lens(camera, box.width, box.height)
}

fn color_of(tab: BrowserTab, lens: Lens, place: Vector, height: F64 = 0.0) -> TestColor {
  pixel = lens.project(place, height: height) else panic("it's behind the camera")
  tab.color_at(canvas, pixel.x, pixel.y)
}

// The ground there is in the picture, and isn't covered by a tree, a tree's reflection, the player
// or the line of aim.
fn is_in_plain_view(lens: Lens, hole: Hole, place: Vector) -> Bool {
  pixel = lens.project(place) else return false
  is_behind_tree = hole.trees.any(tree => {
    foot = lens.project(tree.place) else return false
    reflection = if hole.is_near_water(tree.place, 9.0) { tree.height * 0.6 } else { 0.0 }
    pixel.y < foot.y + 5.0 + reflection * foot.scale
      and (pixel.x - foot.x).abs() < (tree.crown_radius() + 0.5) * foot.scale
  })

  90.0 < (pixel.x - lens.width / 2.0).abs() < lens.width / 2.0 - 1.0
    and pixel.y < lens.height - 1.0
    and not is_behind_tree
}

// How many meters of ground are covered by two rows of pixels. It's never under 10 cm.
fn blur_at(lens: Lens, place: Vector) -> F64 {
  max(0.1, 2.0 * lens.depth(place).powi(2) / (lens.focal_length * lens.camera.height))
}

fn ring(center: Vector, radius: F64, count: Int) -> List<Vector> {
  List.filled_by(count, i => center + toward(tau * F64(i) / F64(count)) * radius)
}

// Places just inside and just outside each pool's edge, and some well inside it.
fn places_round_pools(lens: Lens, hole: Hole) -> List<Vector> {
  var places = List<Vector>()
  for pool in hole.pools {
    (center, radius) = (pool.center.vector(), to_meters(pool.radius))
    places.append(ring(center, radius / 2.0, 4))
    for edge in ring(center, radius, 50) {
      step = (edge - center) * (1.5 * blur_at(lens, edge) / radius)
      places.append([edge - step, edge + step])
    }
  }

  places
}

test "the canvas has water just where a throw would cost a penalty stroke" {
  set_time_limit(120s)

  // These stand near the water at First Light, Heron Pond, Otter's Bend, Castaway and Homeward.
  (hole, power) = each((1, 30), (3, 50), (6, 60), (8, 50), (9, 90))
  moves = on_tee(hole) + [Move.throw(1, Release { power })]
  (tab, game) = (open_game(moves), game_after(moves))
  wait(settling_time)
  lens = lens_of(tab, camera_for(game))

  var wet_count = 0, dry_count = 0
  for place in places_round_pools(lens, game.hole) {
    is_water = is_wet(game.hole.pools, place.spot())
    is_on_shoreline = ring(place, blur_at(lens, place), 8)
      .any(near => is_wet(game.hole.pools, near.spot()) != is_water)
    if is_on_shoreline or not is_in_plain_view(lens, game.hole, place) { continue }

    color = color_of(tab, lens, place)
    expect (place, color.b > color.r + 20) == (place, is_water)
    if is_water { wet_count += 1 } else { dry_count += 1 }
  }

  expect wet_count >= 10 and dry_count >= 10
}

// Cherry Fish is the only thing on the course that has this color.
const cherry = TestColor { r: 0xe5, g: 0x38, b: 0x3b, a: 255 }

test "the disc and its trail are painted along the flight that goes in the notebook" {
  set_time_limit(120s)
  (tab, game) = (open_game([]), game_after([:throw(1, Release { power: 70, tilt: 12 })]))
  flight = game.notebook[0]
  tab.click("Cherry Fish")
  tab.type("Tilt", "12")
  wait(settling_time)
  tab.click("Throw")

  var camera = camera_for(game_after([]))
  stance = Stance {
    place: flight.start().vector(),
    heading: flight.heading,
    release: flight.release,
    color: "",
  }

  // A tab paints four times a second, which is once for every ten frames of the flight.
  expect flight.path.size > 80
  for i in 10..flight.path.size by 10 {
    wait(250ms)
    playback = Playback { flight, seconds: F64(i) / 40.0 }
    scene = Scene { venue: :hole(game.hole, tee), stance, tracing: [], playback }
    camera = camera.following(scene.best_camera(), 0.25)
    lens = lens_of(tab, camera)

    // The trail covers the disc's middle, so look 25 cm to each side, along its bank.
    frame = flight.path[i]
    bank = F64(frame.bank).to_radians()
    for side in [-0.25, 0.25] {
      rim = frame.spot.vector() + lens.right * (side * bank.cos())
      height = to_meters(frame.height) + 0.05 - side * bank.sin()
      expect (i, color_of(tab, lens, rim, height: height)) == (i, cherry)
    }

    // Bits of grass fly up over the trail where the disc lands, so look at it above them.
    behind = flight.path[..i - 4].last_where(earlier => earlier.height > 100) else panic("it flew")
    trail = color_of(tab, lens, behind.spot.vector(), height: to_meters(behind.height))
    expect (i, trail) == (i, cherry)
  }
}

test "the dots on the grass lie under the path that the throw would take" {
  set_time_limit(120s)
  moves: List<Move> = [:throw(1, Release { aim: -10, power: 35, tilt: 20 })]
  (tab, game) = (open_game(moves), game_after(moves))
  coming = game_after(moves + [Move.throw(1, Release { power: 35, tilt: 20 })]).notebook[1]
  dots = [11, 20, 29, 38, 47].map(i => coming.path[i].spot.vector())
  tab.type("Power", "100")
  wait(settling_time)
  lens = lens_of(tab, camera_for(game))
  for dot in dots { expect color_of(tab, lens, dot) != cherry }

  tab.click(css(".page li button"))
  wait(250ms)
  for dot in dots { expect color_of(tab, lens, dot) == cherry }
}

test "the meadow shows a try where it came to rest, short of the ring that's 50 m from the player" {
  set_time_limit(120s)
  flight = game_after(birdie + [Move.try_out(1, Release { power: 55 })]).notebook[2]
  tab = open_box_after(birdie)
  tab.click("Try Cherry Fish")
  tab.type("Power", "55")
  throw(tab)
  wait(settling_time)

  stance = Stance { place: at(0.0, 0.0), heading: 0.0, release: flight.release, color: "" }
  scene = Scene { venue: :meadow, stance, tracing: [], playback: Playback.finished(flight) }
  lens = lens_of(tab, scene.best_camera())
  expect color_of(tab, lens, flight.end().spot.vector() + at(0.25, 0.0), height: 0.05) == cherry
  is_chalk = [49.0, 50.0, 51.0].map(meters => color_of(tab, lens, toward(0.03) * meters).b > 200)
  expect is_chalk == [false, true, false]
}
