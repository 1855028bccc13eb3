// The whole picture, painted from the back to the front.
import browser
import ../rules/hole { Hole }
import ./basket { paint_basket, paint_pin }
import ./brush { Brush }
import ./ground { paint_ground }
import ./sky { paint_sky }
import ./trees { paint_tree }

type Figure = tree(index: Int) | basket

pub fn paint_scene(brush: Brush, hole: Hole) {
  brush.pen.line_cap = :round
  brush.pen.line_join = :round
  paint_sky(brush)
  paint_ground(brush, hole)

  var figures: List<(F64, Figure)> = [(brush.lens.depth(hole.basket.vector()), :basket)]
  for index, tree in hole.trees {
    if brush.lens.sees(tree.place, tree.crown_radius() + 0.5) {
      figures.push((brush.lens.depth(tree.place), :tree(index)))
    }
  }

  figures.sort_with((a, b) => a.0 > b.0)
  for (_, figure) in figures {
    match figure {
      :tree(index) => paint_tree(brush, hole.trees[index])
      :basket => paint_basket(brush, hole.basket.vector())
    }
  }

  paint_pin(brush, hole.basket.vector())
}
