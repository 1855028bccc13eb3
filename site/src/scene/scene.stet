// The whole picture, painted from the back to the front.
import browser
import ../rules/geometry { Vector, at }
import ../rules/hole { Hole }
import ../rules/tree { Tree }
import ./basket { paint_basket, paint_pin }
import ./brush { Brush }
import ./camera { Camera, Lens }
import ./flying { paint_bump, paint_disc, paint_trail }
import ./ground { paint_ground }
import ./meadow { markers, paint_marker, paint_meadow, tree_line }
import ./playback { Playback }
import ./player { Stance, paint_aim, paint_player, paint_tracing }
import ./sky { paint_sky }
import ./trees { paint_tree }

// There's no playback while the player is aiming.
pub data Scene {
  hole: read Hole,
  stance: Stance,
  tracing: List<Vector>,
  playback: Playback?,
  is_meadow: Bool = false,
}

type Figure = tree(index: Int) | marker(index: Int) | basket | player | disc

// The camera follows a disc without turning after it, and hangs back toward the line of aim, so
// that the curve stays plain to see.
pub fn Scene.best_camera(self) -> Camera {
  heading = @stance.heading
  playback = @playback
    else return Camera { subject: @stance.place, heading, setback: 11.0, height: 4.8 }
  pose = playback.pose()
  drift = (pose.place - @stance.place).turned(-heading).x
  subject = pose.place - at((drift * 0.4).clamp(-3.0, 3.0), 0.0).turned(heading)
  Camera { subject, heading, setback: 13.0, height: 3.8 + pose.height * 0.55 }
}

pub fn Scene.paint(self, brush: Brush) {
  brush.pen.line_cap = :round
  brush.pen.line_join = :round
  paint_sky(brush)
  if @is_meadow { paint_meadow(brush) } else { paint_ground(brush, @hole) }
  if @playback is none { paint_aim(brush, @stance) }
  paint_tracing(brush, @tracing, @stance.color)
  for figure in @figures_from_back(brush.lens) { @paint_figure(brush, figure) }

  // The trail goes over the trees, so that a disc can be followed behind them.
  if @playback is some(playback) {
    paint_trail(brush, playback.path_so_far(), @stance.color)
    for bump in playback.bumps() { paint_bump(brush, bump) }
  }

  if not @is_meadow { paint_pin(brush, @hole.basket.vector()) }
}

fn Scene.trees(self) -> [Tree] {
  if @is_meadow { tree_line } else { @hole.trees }
}

fn Scene.figures_from_back(self, lens: Lens) -> List<Figure> {
  var figures = List<(F64, Figure)>()
  if @playback is some(playback) { figures.push((lens.depth(playback.pose().place), :disc)) }
  if @is_meadow {
    for index, marker in markers { figures.push((lens.depth(marker.place), :marker(index))) }
  } else {
    figures.push((lens.depth(@hole.basket.vector()), :basket))
  }

  figures.push((lens.depth(@stance.place), :player))
  for index, tree in @trees() {
    if lens.sees(tree.place, tree.crown_radius() + 0.5) {
      figures.push((lens.depth(tree.place), :tree(index)))
    }
  }

  figures.sort_with((a, b) => a.0 > b.0)
  figures.map(((_, figure)) => figure)
}

fn Scene.paint_figure(self, brush: Brush, figure: Figure) {
  match figure {
    :tree(index) => paint_tree(brush, @trees()[index])
    :marker(index) => paint_marker(brush, markers[index])
    :basket => paint_basket(brush, @hole.basket.vector())
    :player => paint_player(brush, @stance, has_thrown: @playback is not none)
    :disc => {
      playback = @playback else return
      has_sunk = playback.path_so_far().last()?.touch == :water
      if not has_sunk { paint_disc(brush, playback.pose(), @stance.color) }
    }
  }
}
