// A save that can't be read, or that has a move which the rules refuse.
import json
import test_tabs { BrowserTab, css }
import ../helpers { make_trade, open_game, reload_with_save, sign, throw }
import ../rules/journal { Journal, Move }
import ../rules/positions { birdie, full_round, on_hole, on_tee, refused_trade }

with test_tabs

const unreadable = `{"seed":1,"moves":[{"throw":[99,{"power":500}]}]}`

// A save of the whole round, with a move that the rules refuse just after these.
fn round_refused_after(played: [Move]) -> Text {
  json.encode(Journal { seed: 1, moves: played + [refused_trade] + full_round[played.size..] })
}

fn is_kept(tab: BrowserTab, text: Str) -> Bool {
  tab.stored_keys(:unsent).any(key => tab.stored(:unsent, key) == text)
}

test "a save that can't be read gives a new game" {
  tab = open_game([])
  throw(tab)
  tab.store(:unsent, "journal", unreadable)
  tab.reload()
  expect sign(tab) == ["3", "0", "56 m"]
}

test "the moves after a refused one aren't erased" {
  tab = open_game([])
  text = round_refused_after(on_hole(2))
  tab.store(:unsent, "journal", text)
  throw(tab)
  expect is_kept(tab, text)
}

test "whatever is wrong with a save, the player is told, and its text is kept" {
  set_time_limit(120s)
  text = each(
    unreadable,
    round_refused_after(on_tee(1)),
    round_refused_after(birdie),
    round_refused_after(full_round),
  )
  tab = open_game([])
  reload_with_save(tab, text)
  expect tab.count(css(".toast")) == 1
  tab.click("Dismiss")
  if tab.is_visible("Open the lost box") {
    tab.click("Open the lost box")
    make_trade(tab, "Lemon Rocket", "Blush Bolt")
  } else {
    throw(tab)
  }

  tab.reload()
  expect is_kept(tab, text) and tab.stored(:unsent, "journal") != text
  expect tab.count(css(".toast")) == 0
}
