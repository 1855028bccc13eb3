import test_tabs { BrowserTab, css }
import ../helpers { full_round, game_after, open_game }
import ../rules/journal { Move }
import ../rules/physics { Release }

with test_tabs

// The chart's left, top, width and height.
fn view_box(tab: BrowserTab) -> List<F64> {
  text = tab.attribute(css(".chart"), "viewBox") else ""
  text.split(' ').list().filter_map(number => number.to_float())
}

// There has to be room for the cross at its end too, which reaches 2 m each way.
fn fits(flight: Flight, box: [F64]) -> Bool {
  sketch(flight).all(
    point => box[0] + 2.0 <= point.x <= box[0] + box[2] - 2.0
      and box[1] + 2.0 <= -point.y <= box[1] + box[3] - 2.0
  )
}

test "a drive that bounces back past the player stays on the chart" {
  moves = full_round[..29] + [Move.throw(2, Release { aim: -46, power: 100 })]
  flight = game_after(moves).notebook.last() else panic("it was thrown")
  expect sketch(flight).any(point => point.y < -5.0)
  expect fits(flight, view_box(open_game(moves)))
}
