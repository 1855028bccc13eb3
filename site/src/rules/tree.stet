// A tree's shape, in meters. The physics and the picture both go by it.
import ./geometry { Vector }

// `bare` is the share of a tree's height that has no branches, and `spread` is its crown's radius
// as a share of its height.
pub table Species | trunk_radius: F64 | bare: F64 | spread: F64 {
  pine            | 0.22              | 0.22      | 0.21
  oak             | 0.34              | 0.36      | 0.34
  birch           | 0.16              | 0.40      | 0.20
}

pub data Tree { place: Vector, species: Species, height: F64 }

pub fn Tree.crown_base(self) -> F64 { @height * @species.bare }
pub fn Tree.crown_radius(self) -> F64 { @height * @species.spread }
pub fn Tree.trunk_height(self) -> F64 { @height * 0.6 }

// How far the leaves reach from the trunk at some height. A pine is a cone, and the rest are ovals.
pub fn Tree.reach_at(self, height: F64) -> F64 {
  share = (height - @crown_base()) / (@height - @crown_base())
  if not (0.0 <= share <= 1.0) { return 0.0 }
  width = if @species == :pine { 1.0 - share } else { 2.0 * (share * (1.0 - share)).sqrt() }
  @crown_radius() * width
}
