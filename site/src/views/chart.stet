// The sketch of a disc's flights, for its page and its card.
import ../rules/disc { Looks }
import ../rules/flight { Flight }
import ../rules/notes { obstacle, sketch }
import ./svg { svg_points }

// A disc's flights from above, in meters, with the line of aim straight up. Every chart has the
// same scale, so that discs can be compared by eye.
pub view Chart(looks: Looks, flights: [Flight], marked: Flight? = none) {
  <svg
    class="chart"
    viewBox="-60 -104 120 113"
    role="img"
    aria-label="{flights.size.with_noun("flight", "flights")} of {looks.name()}"
  >
    for meters in [25, 50, 75, 100] {
      <circle class="ring" r={meters}/>
      // A figure sits on its ring, as far to the left as leaves room for large type.
      left = min(F64(meters) * 0.8, 43.0)
      <text x={-left} y={-(F64(meters * meters) - left * left).sqrt()}>"{meters} m"</text>
    }
    <line class="ring" y2="-104"/>
    for i, flight in flights key i {
      <Sketch flight={flight} color={looks.plastic.color} is_marked={marked == flight}/>
    }
    if flights.is_empty() { <text class="unknown" y="-42">"?"</text> }
    <circle r="1.4"/>
  </svg>
}

// A flight ends in a dot, or in a cross if it hit something on the way.
view Sketch(flight: Flight, color: Literal, is_marked: Bool) {
  live points = sketch(flight)

  end = @points.last() else return

  <g class="sketch" class.marked={is_marked}>
    <polyline class="ink" points={svg_points(@points)}/>
    <polyline stroke={color} points={svg_points(@points)}/>
    if obstacle(flight) is none {
      <circle cx={end.x} cy={-end.y} r="1.7" fill={color}/>
    } else {
      <path transform="translate({end.x} {-end.y})" d="M-2 -2 2 2M-2 2 2 -2"/>
    }
  </g>
}
