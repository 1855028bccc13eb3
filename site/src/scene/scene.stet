// The whole picture, painted from the back to the front.
import browser
import ../rules/geometry { Vector, at }
import ../rules/tree { Tree }
import ../rules/venue { Venue }
import ./basket { paint_basket, paint_pin }
import ./brush { Brush }
import ./camera { Camera, Lens }
import ./flying { paint_bump, paint_disc, paint_trail }
import ./ground { paint_ground }
import ./meadow { Marker, markers, paint_marker, paint_meadow, tree_line }
import ./playback { Playback }
import ./player { Stance, paint_aim, paint_player, paint_tracing }
import ./sky { paint_sky }
import ./trees { paint_tree }

// There's no playback while the player is aiming.
pub data Scene { venue: Venue, stance: Stance, tracing: List<Vector>, playback: Playback? }

// Something that's off the ground, and so can hide what's behind it.
type Figure = tree(Tree) | marker(Marker) | basket(Vector) | player | disc
data Landmark { place: Vector, figure: Figure }

const meadow_landmarks: List<Landmark> =
  markers.map(marker => Landmark { place: marker.place, figure: :marker(marker) })

// The camera follows a disc without turning after it, and hangs back toward the line of aim, so
// that the curve stays plain to see.
pub fn Scene.best_camera(self) -> Camera {
  heading = @stance.heading
  playback = @playback
    else return Camera { subject: @stance.place, heading, setback: 11.0, height: 4.8 }
  pose = playback.pose()
  drift = (pose.place - @stance.place).turned(-heading).x
  subject = pose.place - at((drift * 0.4).clamp(-3.0, 3.0), 0.0).turned(heading)
  Camera { subject, heading, setback: 13.0, height: 3.8 + pose.height * 0.55 }
}

pub fn Scene.paint(self, brush: Brush) {
  brush.pen.line_cap = :round
  brush.pen.line_join = :round
  paint_sky(brush)
  match @venue {
    :hole(hole, _) => {
      basket = hole.basket.vector()
      paint_ground(brush, hole)
      @paint_throw_among(brush, hole.trees, [Landmark { place: basket, figure: :basket(basket) }])
      paint_pin(brush, basket)
    }
    :meadow => {
      paint_meadow(brush)
      @paint_throw_among(brush, tree_line, meadow_landmarks)
    }
  }
}

fn Scene.paint_throw_among(self, brush: Brush, trees: [Tree], landmarks: [Landmark]) {
  if @playback is none { paint_aim(brush, @stance) }
  paint_tracing(brush, @tracing, @stance.color)
  for figure in @figures_from_back(brush.lens, trees, landmarks) { @paint_figure(brush, figure) }

  // The trail goes over the trees, so that a disc can be followed behind them.
  if @playback is some(playback) {
    paint_trail(brush, playback.path_so_far(), @stance.color)
    for bump in playback.bumps() { paint_bump(brush, bump) }
  }
}

fn Scene.figures_from_back(self, lens: Lens, trees: [Tree], landmarks: [Landmark]) -> List<Figure> {
  var figures = List<(F64, Figure)>()
  if @playback is some(playback) { figures.push((lens.depth(playback.pose().place), :disc)) }
  for landmark in landmarks { figures.push((lens.depth(landmark.place), landmark.figure)) }
  figures.push((lens.depth(@stance.place), :player))
  for tree in trees {
    if lens.sees(tree.place, tree.crown_radius() + 0.5) {
      figures.push((lens.depth(tree.place), :tree(tree)))
    }
  }

  figures.sort_with((a, b) => a.0 > b.0)
  figures.map(((_, figure)) => figure)
}

fn Scene.paint_figure(self, brush: Brush, figure: Figure) {
  match figure {
    :tree(tree) => paint_tree(brush, tree)
    :marker(marker) => paint_marker(brush, marker)
    :basket(place) => paint_basket(brush, place)
    :player => paint_player(brush, @stance, has_thrown: @playback is not none)
    :disc => {
      playback = @playback else return
      has_sunk = playback.path_so_far().last()?.touch == :water
      if not has_sunk { paint_disc(brush, playback.pose(), @stance.color) }
    }
  }
}
