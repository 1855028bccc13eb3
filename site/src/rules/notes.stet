// What can be read from the notebook. It all comes from flights, and none from a disc's qualities.
import ./disc { DiscId }
import ./flight { Flight }
import ./game { Game }
import ./geometry { Vector, rounded }
import ./physics { Release, Touch }

pub fn flights_of(notebook: [Flight], disc: DiscId) -> List<Flight> {
  claim result.size == notebook.count(flight => flight.disc == disc)
  claim every shown in result {
    shown.disc == disc and any flight in notebook { identical(flight, shown) }
  }

  notebook.filter(flight => flight.disc == disc)
}

// They're in the order in which they were first thrown.
pub fn discs_thrown(notebook: [Flight]) -> List<DiscId> {
  claim every flight in notebook { result.has(flight.disc) }
  claim every disc in result {
    any flight in notebook { flight.disc == disc }
  }

  claim every later in 0..result.size { not result[..later].has(result[later]) }

  var discs = List<DiscId>()
  for flight in notebook {
    if not discs.has(flight.disc) { discs.push(flight.disc) }
  }

  discs
}

// The latest flight that was thrown on a hole.
pub fn last_throw(notebook: [Flight]) -> Flight? {
  claim if result is some(last) { not last.is_try }
  claim (result is none) == every flight in notebook { flight.is_try }

  notebook.last_where(flight => not flight.is_try)
}

// The throw that a mulligan has taken back, until the player throws again.
pub fn throw_to_retake(game: Game) -> Flight? {
  if game.taken_back == game.notebook.size - 1 { game.notebook.last() } else { none }
}

// The throws that count on the hole being played, or just finished, for its map. The notebook runs
// on through every hole, and also has the tries and any throw that was taken back.
pub fn flights_on_hole(game: Game) -> List<Flight> {
  spec standing = match game.taken_back {
    some(at) => game.notebook[..at] + game.notebook[at + 1..]
    none => game.notebook
  }

  spec all = standing.filter(flight => not flight.is_try)
  claim result.size <= all.size and identical(result, all[all.size - result.size..])

  if game.strokes == 0 { return [] }
  throws = match game.taken_back {
    some(at) => without_tries(game.notebook[..at]) + without_tries(game.notebook[at + 1..])
    none => without_tries(game.notebook)
  }

  // This hole began after the previous one's basket. The latest throw may be in this hole's own
  // basket, so the search leaves it out.
  earlier = throws[..throws.size - 1]
  previous_basket = earlier.find_last_where(flight => flight.end().touch == :basket) else -1
  throws[previous_basket + 1..]
}

fn without_tries(flights: [Flight]) -> List<Flight> { flights.filter(flight => not flight.is_try) }

// The path from above, with the player at the origin and the line of aim along y.
pub fn sketch(flight: Flight) -> List<Vector> {
  flight.track().map(spot => (spot.vector() - flight.start().vector()).turned(-flight.heading))
}

pub fn meters_flown(flight: Flight) -> Int {
  rounded(flight.start().vector().distance_to(flight.end().spot.vector()))
}

pub fn meters_right_of_aim(flight: Flight) -> Int {
  rounded(sketch(flight)[flight.path.size - 1].x)
}

// The first thing that got in the disc's way.
pub fn obstacle(flight: Flight) -> Touch? {
  flight.path.first_where(frame => frame.touch is :leaves | :trunk | :chains)?.touch
}

// Which way the disc was rolling first and last, before it touched anything. Positive is right.
pub fn rolls(flight: Flight) -> (Int, Int)? {
  var changes = List<Int>()
  for i in 1..flight.path.size {
    if flight.path[i].touch != :air { break }
    change = flight.path[i].bank - flight.path[i - 1].bank
    if change != 0 { changes.push(change) }
  }

  (try changes.first(), try changes.last())
}

// It met a tree or the basket before it came down, so the rest of its curve wasn't seen.
pub fn was_stopped(flight: Flight) -> Bool {
  first = flight.path.first_where(frame => frame.touch != :air) else return false
  first.touch is not :ground | :water
}

// Nothing turned it aside, and neither the basket nor the water cut it short.
fn is_clean(flight: Flight) -> Bool { flight.path.all(frame => frame.touch is :air | :ground) }

// The flights to lay on the next hole's map, for the discs that are picked so far.
pub fn flights_to_compare(notebook: [Flight], given: DiscId?, taken: DiscId?) -> List<Flight> {
  claim identical(
    result,
    notebook.filter(flight => (given == flight.disc or taken == flight.disc) and is_clean(flight)),
  )
  claim every shown in result {
    (any flight in notebook { identical(flight, shown) })
      and every frame in shown.path { frame.touch is :air | :ground }
  }

  notebook.filter(flight => (given == flight.disc or taken == flight.disc) and is_clean(flight))
}

// The flight that was thrown most like this, if any is close. Of equals, it's the latest.
// Only clean ones count, since the rest say little about a throw from elsewhere.
pub fn most_alike(flights: [Flight], release: Release) -> Flight? {
  claim if result is some(alike) {
    any flight in flights { identical(flight, alike) }
  }

  claim if result is some(alike) {
    every frame in alike.path { frame.touch is :air | :ground }
  }

  claim (result is none) == every flight in flights {
    not is_clean(flight) or difference(flight.release, release) > 15
  }

  clean = flights.filter(is_clean)
  closest = try clean.reversed().min_by(flight => difference(flight.release, release))
  if difference(closest.release, release) <= 15 { closest } else { none }
}

fn difference(a: Release, b: Release) -> Int { (a.power - b.power).abs() + (a.tilt - b.tilt).abs() }

// An old flight's path, as if on tracing paper that's laid down at a new place and heading.
pub fn tracing(flight: Flight, from: Vector, heading: F64) -> List<Vector> {
  sketch(flight).map(point => from + point.turned(heading))
}
