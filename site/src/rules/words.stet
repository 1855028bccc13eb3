// What the page says about scores and throws.
import ./game { Game }
import ./geometry { rounded }

table golf_term(over_par: Int) -> Str {
  -3   => "Albatross!"
  -2   => "Eagle!"
  -1   => "Birdie!"
  0    => "Par"
  1    => "Bogey"
  2    => "Double bogey"
  else => "In at last"
}

pub fn score_name(strokes: Int, par: Int) -> Text {
  if strokes == 1 { "Ace!" } else { golf_term(strokes - par) }
}

// Gives "12° left" or "3 m right", and `middle` for zero.
pub fn sideways(amount: Int, unit: Str, middle: Str) -> Text {
  if amount == 0 { return middle }
  "{amount.abs()}{unit} {if amount < 0 { "left" } else { "right" }}"
}

pub fn meters_to_go(game: Game) -> Int { rounded(game.hole.to_basket(game.lie).length()) }

// What became of the last throw on this hole.
pub fn commentary(game: Game) -> Text {
  flight = game.notebook.last() else return ""
  if game.strokes == 0 { return "" }
  if flight.end().touch == :basket { return "In the basket!" }
  if flight.end().touch == :water {
    return "Splash! One penalty stroke. Play on from the last dry point."
  }

  mishap = flight.path.first_where(frame => frame.touch is :leaves | :trunk | :chains)
  opening = match mishap?.touch else :air {
    :leaves => "Caught in the branches."
    :trunk => "Off a trunk!"
    :chains => "Too hard! The chains spat it out."
    else => "A clean flight."
  }

  "{opening} It went {rounded(flight.start().vector().distance_to(flight.end().spot.vector()))} m."
}
