// How a disc flies. There's no wind and no luck, so the same throw always takes the same path.
import ./disc { Qualities }
import ./geometry { Spot, Vector, rounded, to_centimeters, toward }
import ./hole { Hole }
import ./tree { Tree }
import ./water { is_wet }

pub const frames_per_second = 30
const tick = 1.0 / F64(frames_per_second)

// No throw comes near this. It only makes sure that a flight ends, and so that a save loads.
pub const most_frames = 20 * frames_per_second

// These are in meters and seconds.
pub const release_height = 1.2
pub const basket_radius = 0.6
pub const chains_bottom = 0.35
pub const chains_top = 1.8
const fastest_catch = 13.0
const gravity = 9.8
const grass_friction = 14.0

// Aim is in degrees right of the basket, power is a percentage, and tilt is in degrees to the
// right.
pub type Aim = Int where -90 <= it <= 90
pub type Power = Int where 1 <= it <= 100
pub type Tilt = Int where -40 <= it <= 40
pub data Release { aim: Aim = 0, power: Power, tilt: Tilt = 0 }

// What a disc is touching. It glances off the `chains`, but stays in the `basket`.
pub type Touch = air | leaves | trunk | chains | ground | water | basket

// One instant of a flight. The height is in centimeters, and the bank is in degrees to the right.
pub data Frame { spot: Spot, height: Int, bank: Int, touch: Touch }

type Body {
  place: Vector,
  height: F64,
  heading: F64,
  speed: F64,
  climb: F64,
  bank: F64,
  touch: Touch = :air,
}

pub fn launch_heading(hole: Hole, from: Spot, aim: Aim) -> F64 {
  hole.to_basket(from).heading() + F64(aim).to_radians()
}

// The first frame is the disc in the player's hand, and the last is where it comes to rest.
pub fn fly(qualities: Qualities, hole: Hole, from: Spot, release: Release) -> List<Frame> {
  claim result.size > 0 and result[0].spot == from
  claim every frame in result {
    if frame.touch == :water { is_wet(hole.pools, frame.spot) }
  }

  // No disc comes back out of the water, or lies in it without having sunk.
  claim every i in 1..result.size { result[i - 1].touch != :water }
  claim if result.last() is some(end) and end.touch != :basket and result.size < most_frames {
    (end.touch == :water) == is_wet(hole.pools, end.spot)
  }

  speed = 3.0 + 0.25 * F64(release.power)
  var body = Body {
    place: from.vector(),
    height: release_height,
    heading: launch_heading(hole, from, release.aim),
    speed,
    climb: 1.0 + 0.19 * speed,
    bank: F64(release.tilt).to_radians(),
  }

  var path: List<Frame> = [Frame { ..body.frame(), spot: from }]
  while not body.has_stopped() and path.size < most_frames {
    invariant path.size > 0 and path[path.size - 1].touch == body.touch

    body.advance(qualities, hole)
    path.push(body.frame())
  }

  path
}

fn Body.frame(self) -> Frame {
  bank = rounded(@bank.to_degrees())
  Frame { spot: @place.spot(), height: to_centimeters(@height), bank, touch: @touch }
}

fn Body.has_stopped(self) -> Bool {
  @touch is :water | :basket or (@height == 0.0 and @speed == 0.0)
}

fn Body.advance(edit self, qualities: Qualities, hole: Hole) {
  claim (@touch == :water) == (@height == 0.0 and is_wet(hole.pools, @place.spot()))

  if @height > 0.0 { @glide(qualities) } else { @slide() }
  start = @place
  @place += toward(@heading) * (@speed * tick)
  @height = max(0.0, @height + @climb * tick)
  @touch = if @height > 0.0 { :air } else { :ground }
  for tree in hole.trees { @meet_tree(tree, start) }
  @meet_basket(hole.basket.vector(), start)
  if @height == 0.0 and is_wet(hole.pools, @place.spot()) { @touch = :water }
}

// The disc banks by its turn while it's faster than it cruises, and by its fade once it's slower.
// Like a plane, it curves toward its lower side, and loses lift as it does.
fn Body.glide(edit self, qualities: Qualities) {
  excess = @speed / qualities.cruise - 1.0
  roll = if excess > 0.0 { qualities.turn * excess } else { qualities.fade * -excess }
  @bank = (@bank + roll * tick).clamp(-1.2, 1.2)
  @heading += gravity * @bank.sin() / max(@speed, 9.0) * tick
  @speed -= qualities.drag * @speed * @speed * tick

  lift = 0.9 * @bank.cos() * min(1.0, (@speed / qualities.stall).powi(2))
  @climb -= (gravity * (1.0 - lift) + 0.9 * @climb) * tick
}

fn Body.slide(edit self) {
  @speed = max(0.0, @speed * 0.94 - grass_friction * tick)
  @climb = 0.0
  @bank *= 0.5
}

fn Body.meet_tree(edit self, tree: Tree, start: Vector) {
  is_far = (tree.place.y - @place.y).abs() > 6.0 or (tree.place.x - @place.x).abs() > 6.0
  if is_far { return }
  if @height < tree.trunk_height() and @runs_into(tree.place, tree.species.trunk_radius, start) {
    @bounce(tree.place, start)
    @touch = :trunk
  } else if @place.distance_to(tree.place) < tree.reach_at(@height) {
    @speed *= 0.84
    @climb = min(@climb, 0.0)
    if @touch == :air { @touch = :leaves }
  }
}

fn Body.meet_basket(edit self, basket: Vector, start: Vector) {
  is_at_chains = chains_bottom <= @height <= chains_top
  if not is_at_chains or basket.distance_to_segment(start, @place) > basket_radius { return }
  if @speed <= fastest_catch {
    (@place, @height, @bank, @touch) = (basket, 0.8, 0.3, :basket)
  } else {
    // It's spat out clear of the chains, or they'd catch it on the rebound.
    @heading = (start - basket).heading()
    @place = basket + toward(@heading) * (basket_radius + 0.05)
    (@speed, @climb, @touch) = (@speed * 0.25, 0.0, :chains)
  }
}

// A disc that's already moving away is let go, so that it can be thrown from against a trunk.
fn Body.runs_into(self, post: Vector, radius: F64, start: Vector) -> Bool {
  is_approaching = (post - start).dot(@place - start) > 0.0
  is_approaching and post.distance_to_segment(start, @place) < radius + 0.1
}

fn Body.bounce(edit self, post: Vector, start: Vector) {
  (outward, forward) = (toward((start - post).heading()), toward(@heading))
  @heading = (forward - outward * (2.0 * forward.dot(outward))).heading()
  (@place, @speed, @climb) = (start, @speed * 0.25, min(@climb, 0.0))
}
