// The pieces of a disc's page in the notebook.
import icons { Icon }
import ../rules/disc { Doodle, Looks }
import ../rules/flight { Flight }
import ../rules/geometry { Vector }
import ../rules/notes { obstacle, sketch }

table drawing_of(doodle: Doodle) -> icons.Drawing {
  :fish   => icons.fish
  :bone   => icons.bone
  :moon   => icons.moon
  :ghost  => icons.ghost
  :wren   => icons.bird
  :snail  => icons.snail
  :crown  => icons.crown
  :anchor => icons.anchor
  :heart  => icons.heart
  :bolt   => icons.zap
  :rabbit => icons.rabbit
  :sun    => icons.sun
  :clover => icons.clover
  :rocket => icons.rocket
  :cat    => icons.cat
  :turtle => icons.turtle
}

pub view DiscFace(looks: Looks) {
  <span class="face" style.background-color={looks.plastic.color}>
    <Icon name={drawing_of(looks.doodle)}/>
  </span>
}

// In an SVG, y points down.
pub fn svg_points(points: [Vector]) -> Text {
  points.map(point => "{point.x.to_fixed(2)},{(-point.y).to_fixed(2)}").join(" ")
}

// A disc's flights from above, in meters, with the line of aim straight up. Every chart has the
// same scale, so that discs can be compared by eye.
pub view Chart(looks: Looks, flights: [Flight], marked: Flight? = none) {
  <svg
    class="chart"
    viewBox="-60 -104 120 113"
    role="img"
    aria-label="{flights.size.with_noun("flight", "flights")} of {looks.name()}"
  >
    for meters in [25, 50, 75, 100] {
      <circle class="ring" r={meters}/>
      // A figure sits on its ring, as far to the left as leaves room for large type.
      left = min(F64(meters) * 0.8, 43.0)
      <text x={-left} y={-(F64(meters * meters) - left * left).sqrt()}>"{meters} m"</text>
    }
    <line class="ring" y2="-104"/>
    for i, flight in flights key i {
      <Sketch flight={flight} color={looks.plastic.color} is_marked={marked == flight}/>
    }
    if flights.is_empty() { <text class="unknown" y="-42">"?"</text> }
    <circle r="1.4"/>
  </svg>
}

// A flight ends in a dot, or in a cross if it hit something on the way.
view Sketch(flight: Flight, color: Literal, is_marked: Bool) {
  live points = sketch(flight)

  end = @points.last() else return

  <g class="sketch" class.marked={is_marked}>
    <polyline class="ink" points={svg_points(@points)}/>
    <polyline stroke={color} points={svg_points(@points)}/>
    if obstacle(flight) is none {
      <circle cx={end.x} cy={-end.y} r="1.7" fill={color}/>
    } else {
      <path transform="translate({end.x} {-end.y})" d="M-2 -2 2 2M-2 2 2 -2"/>
    }
  </g>
}
