// What the page says about scores and throws.
import ./flight { Flight }
import ./game { Game }
import ./geometry { rounded }
import ./notes {
  last_throw, meters_flown, meters_right_of_aim, obstacle, rolls, throw_to_retake, was_stopped,
}
import ./physics { Release }

table golf_term(over_par: Int) -> Str {
  -3   => "Albatross!"
  -2   => "Eagle!"
  -1   => "Birdie!"
  0    => "Par"
  1    => "Bogey"
  2    => "Double bogey"
  else => "In at last"
}

pub fn score_name(strokes: Int, par: Int) -> Text {
  if strokes == 1 { "Ace!" } else { golf_term(strokes - par) }
}

pub fn against_par(over_par: Int) -> Text {
  if over_par == 0 { "even" } else if over_par > 0 { "+{over_par}" } else { "−{-over_par}" }
}

// Gives "12° left" or "3 m right", and `middle` for zero.
pub fn sideways(amount: Int, unit: Str, middle: Str) -> Text {
  if amount == 0 { return middle }
  "{amount.abs()}{unit} {side(amount)}"
}

fn side(amount: Int) -> Str {
  if amount < 0 { "left" } else { "right" }
}

pub fn meters_to_go(game: Game) -> Int { rounded(game.hole.to_basket(game.lie).length()) }

// What became of the last throw on this hole.
pub fn commentary(game: Game) -> Text {
  flight = last_throw(game.notebook) else return "Drag back from anywhere, and let go to throw."
  if throw_to_retake(game) is not none { return "Mulligan. Throw again." }
  if game.strokes == 0 { return "" }
  if flight.end().touch == :basket { return "In the basket!" }
  if flight.end().touch == :water {
    return "Splash! One penalty stroke. Play on from the last dry point."
  }

  opening = match obstacle(flight) else :air {
    :leaves => "Caught in the branches."
    :trunk => "Off a trunk!"
    :chains => "Too hard! The chains spat it out."
    else => "A clean flight."
  }

  "{opening} It went {meters_flown(flight)} m."
}

pub fn mulligan_status(game: Game) -> Str {
  if game.is_mulligan_spent() { return "Spent this round" }
  if game.has_just_splashed() { "1 left, not for water" } else { "1 left this round" }
}

pub fn settings_of(release: Release) -> Text {
  "{release.power}%, {sideways(release.tilt, "°", "flat")}"
}

pub fn result_of(flight: Flight) -> Text {
  ending = match (flight.end().touch, obstacle(flight)) {
    (:basket, _) => "in the basket"
    (:water, _) => "in the water"
    (_, some(:chains)) => "off the chains"
    (_, some(_)) => "hit a tree"
    else => "ended {sideways(meters_right_of_aim(flight), " m", "on line")}"
  }

  "{meters_flown(flight)} m, {ending}"
}

// What one disc's flights have shown of it.
pub fn summary(flights: [Flight]) -> Text {
  longest = flights.max_by(meters_flown) else return "Never thrown. Who knows?"
  release = longest.release
  tilted = if release.tilt == 0 { "" } else { ", tilted {sideways(release.tilt, "°", "")}" }
  "Longest: {meters_flown(longest)} m at {release.power}%{tilted}. {shape_of(longest)}"
}

// A tilted disc can roll left all the way and still end up to the right, so it has other words.
table Wording | opening: Str         | banked: Str | faded: Str | leaned: Str {
  flat        | "It"                 | "banked"    | "faded"    | "leaned"
  tilted      | "From that tilt, it" | "rolled"    | "back"     | "rolled"
}

fn shape_of(flight: Flight) -> Text {
  (early, late) = rolls(flight) else return "It was stopped too soon to show its curve."
  (first, last) = (side(early), side(late))
  words: Wording = if flight.release.tilt == 0 { :flat } else { :tilted }
  curve = if first != last {
    "{words.banked} {first}, then {words.faded} {last}"
  } else if was_stopped(flight) {
    "{words.leaned} {last} until it was stopped"
  } else {
    "only {words.leaned} {last}"
  }

  "{words.opening} {curve}."
}
