import random
import test_tabs { BrowserTab, css }
import ../helpers { numbers_in, open_game }
import ../rules/disc { fill_box }
import ../rules/fixtures { open_field }
import ../rules/geometry { at }
import ../rules/hole { Hole, tee }
import ../rules/journal { Move }
import ../rules/layouts { Layout }
import ../rules/physics { Release }
import ../rules/positions { game_after, on_hole }
import ../rules/tree { Tree }

with test_tabs

// The chart's left, top, width and height.
fn view_box(tab: BrowserTab) -> List<F64> { numbers_in(tab.attribute(css(".chart"), "viewBox")) }

// There has to be room for the cross at its end too, which reaches 2 m each way.
fn fits(flight: Flight, box: [F64]) -> Bool {
  sketch(flight).all(
    point => box[0] + 2.0 <= point.x <= box[0] + box[2] - 2.0
      and box[1] + 2.0 <= -point.y <= box[1] + box[3] - 2.0
  )
}

test "a drive that bounces back past the player stays on the chart" {
  moves = on_hole(9, throws: 2) + [Move.throw(2, Release { aim: -46, power: 100 })]
  flight = game_after(moves).notebook.last() else panic("it was thrown")
  expect sketch(flight).any(point => point.y < -5.0)
  expect fits(flight, view_box(open_game(moves)))
}

test "the longest, the widest and the hardest rebounds of every disc stay on the chart" {
  set_time_limit(120s)
  box = view_box(open_game([]))
  var holes: List<Hole> = [Hole.without_woods(open_field)]
  for meters in [0.5, 1.0, 1.5, 2.0, 3.0] {
    oak = Tree { place: at(0.0, meters), species: :oak, height: 12.0 }
    holes.push(Hole.without_woods(Layout { ..open_field, sentries: [oak] }))
  }

  for seed in 0..4 {
    var rng = random.new(seed)
    for disc in fill_box(edit rng) {
      for hole in holes {
        for tilt in -40..=40 by 10 {
          expect fits(Flight(0, disc.qualities, hole, tee, Release { power: 100, tilt }), box)
        }
      }
    }
  }
}
