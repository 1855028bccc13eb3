// Trees, in the shapes that the physics gives them.
import browser
import math { tau }
import ../rules/tree { Species, Tree }
import ./brush { Brush, scatter }
import ./light { Color, rgb }

// Each tree's leaves are somewhere between these two colors.
table leaf_colors(species: Species) -> (Color, Color) {
  :pine  => (rgb(0x1c5445), rgb(0x33744a))
  :oak   => (rgb(0x4a8636), rgb(0xe0702a))
  :birch => (rgb(0xa9bd3e), rgb(0xf5be36))
}

pub fn paint_tree(brush: Brush, tree: Tree) {
  // A tree fades as it comes between the camera and what the camera is looking at.
  beyond_subject = brush.lens.depth(tree.place) - brush.lens.camera.setback
  opacity = (1.0 + (beyond_subject - 1.0) / 3.0).clamp(0.0, 1.0)
  if opacity == 0.0 { return }
  brush.stand(tree.place, () => {
    brush.pen.global_alpha = opacity
    paint_trunk(brush, tree)
    brush.pen.global_alpha = opacity * crown_opacity(brush, tree, beyond_subject)
    paint_crown(brush, tree)
  })
}

// The camera is up among the leaves, so a crown that's close ahead would hide the whole throw.
fn crown_opacity(brush: Brush, tree: Tree, beyond_subject: F64) -> F64 {
  clearance = (tree.place - brush.lens.eye).dot(brush.lens.right).abs() - tree.crown_radius()
  (0.3 + max(clearance / 2.0, (beyond_subject - 9.0) / 6.0)).clamp(0.3, 1.0)
}

pub fn paint_reflection(brush: Brush, tree: Tree) {
  brush.stand(tree.place, () => {
    brush.pen.global_alpha = 0.2
    brush.pen.scale(1.0, -0.6)
    paint_trunk(brush, tree)
    paint_crown(brush, tree)
  })
}

fn paint_trunk(brush: Brush, tree: Tree) {
  depth = brush.lens.depth(tree.place)
  (radius, top) = (tree.species.trunk_radius, tree.trunk_height())
  bark = rgb(if tree.species == :birch { 0xeee8d8 } else { 0x59402e })
  brush.polygon(brush.light.shade(bark, depth: depth), [
    (-radius * 1.4, 0.0), (-radius, 0.5), (-radius * 0.6, top),
    (radius * 0.6, top), (radius, 0.5), (radius * 1.4, 0.0), (0.0, -radius * 0.3),
  ])
  if tree.species != :birch or depth > 60.0 { return }
  brush.fill(brush.light.shade(rgb(0x4a4640), depth: depth), () => {
    for mark in 1..6 {
      brush.add_oval(F64(mark % 2) * 0.1 - 0.05, F64(mark) * 0.62, 0.09, 0.03)
    }
  })
}

fn paint_crown(brush: Brush, tree: Tree) {
  quirk = scatter(tree.place.x, tree.place.y)
  (summer, autumn) = leaf_colors(tree.species)
  leaves = summer.mixed(autumn, (quirk * 2.4 - 0.9).clamp(0.0, 1.0))
  depth = brush.lens.depth(tree.place)
  shaded = brush.light.shade(leaves.mixed(rgb(0x14353a), 0.24), depth: depth)
  lit = brush.light.shade(leaves, depth: depth)

  // Crowns are drawn from -1 to 1 across, and from 0 to 1 upward.
  sway = 0.1 * (brush.time * 0.9 + quirk * tau).sin()
  brush.pen.transform(
    tree.crown_radius(),
    0,
    sway,
    tree.height - tree.crown_base(),
    0,
    tree.crown_base(),
  )
  if tree.species == :pine { return paint_boughs(brush, shaded, lit) }
  brush.fill(shaded, () => add_clump(brush, 0.0, 0.5, 1.0, quirk))
  brush.fill(lit, () => add_clump(brush, -0.12, 0.59, 0.78, quirk + 0.4))
  if depth < 70.0 {
    brush.fill("#fff7b022", () => add_clump(brush, -0.28, 0.7, 0.42, quirk))
  }
}

fn paint_boughs(brush: Brush, shaded: Str, lit: Str) {
  for tier in 0..4 {
    base = F64(tier) * 0.22
    (reach, tip) = (1.05 - base, min(1.0, base + 0.46))
    brush.polygon(shaded, [
      (-reach, base + 0.02),
      (0.0, tip),
      (reach, base + 0.02),
      (0.1, base - 0.02),
    ])
    brush.polygon(lit, [(-reach, base + 0.02), (0.0, tip), (0.1, base - 0.02)])
  }
}

fn add_clump(brush: Brush, x: F64, y: F64, size: F64, quirk: F64) {
  brush.add_oval(x, y, size * 0.7, size * 0.36)
  for lobe in 0..7 {
    angle = (F64(lobe) / 7.0 + quirk) * tau
    (across, up) = (angle.cos() * 0.6, angle.sin() * 0.31)
    brush.add_oval(x + across * size, y + up * size, size * 0.43, size * 0.2)
  }
}
