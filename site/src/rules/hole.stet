// A hole as it's played: one of the layouts, with woods grown round it.
import random { Rng }
import ./geometry { Spot, Vector, at, to_meters }
import ./layouts { Layout, layouts }
import ./tree { Species, Tree }
import ./water { Pool, is_wet }

pub const holes_per_round = 9
pub const tee = Spot { x: 0, y: 0 }

// These are in meters.
pub const green_radius = 9.0
const tree_spacing = 6
const depth_of_woods = 32.0

pub type Hole {
  pub readonly name: Text,
  pub readonly par: Int,
  pub readonly fairway: List<Vector>,
  pub readonly half_width: F64,
  pub readonly basket: Spot,
  pub readonly pools: List<Pool>,
  pub readonly trees: List<Tree>,
}
  claim not is_wet(@pools, tee)

// Holes are counted from 0, on through every round.
pub fn layout_of(index: Size) -> Layout { layouts[index % holes_per_round] }
pub fn hole_number(index: Size) -> Int { index % holes_per_round + 1 }
pub fn round_number(index: Size) -> Int { index / holes_per_round + 1 }

// The first round is played as it was drawn. After that, any hole may be its own mirror image.
pub fn Hole.new(seed: Int, index: Size) -> Hole {
  var rng = random.stream(seed, index)
  is_mirrored = round_number(index) > 1 and rng.chance(0.5)
  layout = if is_mirrored { mirrored(layout_of(index)) } else { layout_of(index) }
  clearing = Hole.without_woods(layout)
  Hole { ..clearing, trees: clearing.trees + clearing.grow_woods(edit rng) }
}

pub fn Hole.without_woods(layout: Layout) -> Hole {
  if is_wet(layout.pools, tee) { panic("the tee is under water") }
  Hole {
    name: layout.name,
    par: layout.par,
    fairway: [tee.vector()] + layout.bends,
    half_width: layout.half_width,
    basket: layout.bends[layout.bends.size - 1].spot(),
    pools: layout.pools,
    trees: layout.sentries,
  }
}

fn mirrored(take layout: Layout) -> Layout {
  for edit bend in layout.bends { bend.x = -bend.x }
  for edit pool in layout.pools { pool.center.x = -pool.center.x }
  for edit sentry in layout.sentries { sentry.place.x = -sentry.place.x }
  layout
}

// Each square of a grid that covers the largest hole gets one tree, if it's in the woods.
fn Hole.grow_woods(self, edit rng: Rng) -> List<Tree> {
  var trees = List<Tree>()
  for y in -30..230 by tree_spacing {
    for x in -84..84 by tree_spacing {
      place = at(F64(x) + 4.5 * rng.float(), F64(y) + 4.5 * rng.float())
      if not @is_woodland(place) { continue }
      species = [Species.pine, :pine, :oak, :birch][rng.below(4)]
      trees.push(Tree { place, species, height: 7.5 + 6.0 * rng.float() })
    }
  }

  trees
}

fn Hole.is_woodland(self, place: Vector) -> Bool {
  is_beside_fairway = 0.0 < @distance_from_fairway(place) < depth_of_woods
  is_off_green = place.distance_to(@basket.vector()) > green_radius
  is_beside_fairway and is_off_green and not @is_near_water(place, 1.5)
}

pub fn Hole.is_near_water(self, place: Vector, margin: F64) -> Bool {
  @pools.any(pool => place.distance_to(pool.center.vector()) < to_meters(pool.radius) + margin)
}

// It's negative on the fairway.
pub fn Hole.distance_from_fairway(self, place: Vector) -> F64 {
  var nearest = F64.infinity()
  for i in 1..@fairway.size {
    nearest = min(nearest, place.distance_to_segment(@fairway[i - 1], @fairway[i]))
  }

  nearest - @half_width
}

pub fn Hole.to_basket(self, from: Spot) -> Vector { @basket.vector() - from.vector() }
