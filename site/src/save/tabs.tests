// Several tabs, which share one game.
import test_tabs { BrowserTab, css }
import ../helpers {
  bag, canvas, choose, click_each, expect_shown, make_trade, open_another_tab, open_box_after,
  open_game, save_from_elsewhere, saved_journal, set_up, sign, throw, tries_left,
}
import ../rules/game { Game }
import ../rules/journal { Journal, Move }
import ../rules/positions {
  at_basket, birdie, birdie_drive, game_after, on_hole, on_tee, to_the_green, trade_of, try_of,
}

with test_tabs

fn make_on_page(tab: BrowserTab, model: Game, move: Move) {
  match move {
    :throw(disc, _) => {
      tab.click(model.looks(disc).name())
      set_up(tab, move)
      tab.click("Throw")
    }
    :trade(given, taken) => {
      tab.click("Open the lost box")
      make_trade(tab, model.looks(given).name(), model.looks(taken).name())
    }
    :try_out(disc, _) => {
      click_each(tab, ["Open the lost box", "Try {model.looks(disc).name()}"])
      set_up(tab, move)
      tab.click("Throw")
    }
    :mulligan => tab.click("Mulligan")
  }
}

test "two tabs share one game, even when one throws while the other's disc is in the air" {
  first = open_game([])
  second = open_another_tab()
  first.click("Throw")
  throw(second)
  expect sign(second)[1] == "2" and sign(first) == sign(second)
  expect not first.is_visible("Skip ahead")
}

type Afterward = skip | reload | leave_flying

test "two tabs that take turns, skip and reload keep to one game" {
  set_time_limit(120s)
  tabs = [open_game([]), open_another_tab()]
  moves = on_hole(3)
  var model = Game(1)

  // Over the three runs, each move is followed by each thing that can come after it.
  shift = each(0..3)
  for i, tab_index in [0, 1, 1, 0, 0, 1, 0] {
    (tab, afterward) = (tabs[tab_index], Afterward.all[(i + shift) % 3])
    if tab.is_visible("Skip ahead") { tab.click("Skip ahead") }
    make_on_page(tab, model, moves[i])
    if afterward == :reload { tab.reload() }
    if afterward == :skip and tab.is_visible("Skip ahead") { tab.click("Skip ahead") }

    next = game_after(moves[..=i])
    for open in tabs {
      expect_shown(open, if open.is_visible("Skip ahead") { model } else { next })
    }

    expect saved_journal(tab) == Journal { seed: 1, moves: moves[..=i] }
    model = next
  }
}

test "two tabs on the meadow can't both have the last try" {
  set_time_limit(120s)
  played = birdie + List.filled(2, try_of("Sky Turtle"))
  first = open_box_after(played)
  first.click("Choose Cherry Fish")
  first.click("Try Blush Bolt")
  second = open_another_tab()
  make_on_page(second, game_after(birdie), try_of("Toffee Crown"))

  expect tries_left(first) == "0 tries left" and first.is_disabled("Try Blush Bolt")
  expect first.is_checked("Choose Cherry Fish")
  expect saved_journal(first).moves == played + [try_of("Toffee Crown")]
}

test "two tabs can't both have the mulligan" {
  first = open_game([birdie_drive])
  second = open_another_tab()
  expect not first.is_disabled("Mulligan")
  second.click("Mulligan")
  expect first.is_disabled("Mulligan") and first.screen() == second.screen()
  throw(first)
  expect sign(second)[1] == "1" and second.is_disabled("Mulligan")
}

test "a trade in another tab closes this one's box" {
  first = open_game(to_the_green)
  throw(first)
  click_each(first, ["Open the lost box", "Choose Lemon Rocket"])
  second = open_another_tab()
  second.click("Open the lost box")
  make_trade(second, "Lemon Rocket", "Blush Bolt")
  expect first.count(css("dialog")) == 0
  expect bag(first) == ["Blush Bolt", "Cherry Fish", "Lilac Wren"]
}

type Unfinished = drag | choice | round_up | visit

test "nothing that was half done carries into a game that another tab has moved on" {
  set_time_limit(120s)
  (unfinished, played, later) = each(
    (Unfinished.drag, on_tee(1), Journal { seed: 1, moves: [birdie_drive] }),
    (Unfinished.drag, on_tee(1), Journal { seed: 2 }),
    (Unfinished.choice, birdie, Journal { seed: 1, moves: at_basket(2) }),
    (Unfinished.round_up, at_basket(9), Journal { seed: 1, moves: birdie }),
    (Unfinished.visit, birdie, Journal { seed: 1, moves: at_basket(2) }),
  )
  tab = open_game(played)
  match unfinished {
    :drag => {
      tab.point_at(canvas, 400.0, 200.0)
      tab.pointer_down()
      tab.point_at(canvas, 400.0, 400.0)
    }
    :choice => click_each(tab, ["Open the lost box", "Choose Cherry Fish"])
    :round_up => tab.click("Add up the round")
    :visit => click_each(tab, ["Open the lost box", "Try Sky Turtle"])
  }

  save_from_elsewhere(tab, later)
  if unfinished == :drag { tab.pointer_up() }
  expect saved_journal(tab) == later and tab.screen() == open_another_tab().screen()
}

test "a tab that missed another's moves catches up, and doesn't save over them" {
  (played, move) = each((on_tee(1), birdie_drive), (birdie, trade_of("Lemon Rocket", "Blush Bolt")))
  tab = open_game(played)
  newer = Journal { seed: 1, moves: on_hole(2) }
  save_from_elsewhere(tab, newer, is_heard: false)
  make_on_page(tab, game_after(played), move)
  expect saved_journal(tab) == newer
  expect tab.has_text(css(".toast"), "that move wasn't made")
  expect_shown(tab, game_after(newer.moves))
  throw(tab)
  expect saved_journal(tab).moves.size == newer.moves.size + 1
}

test "a tab that missed another's tries doesn't get them back" {
  tab = open_box_after(birdie)
  tab.click("Try Blush Bolt")
  newer = Journal { seed: 1, moves: birdie + List.filled(3, try_of("Sky Turtle")) }
  save_from_elsewhere(tab, newer, is_heard: false)
  tab.click("Throw")
  expect saved_journal(tab) == newer and tries_left(tab) == "0 tries left"
  expect tab.has_text(css(".toast"), "that move wasn't made")
}

test "a tab that missed another's moves gets no second mulligan, and takes back no unseen throw" {
  missed: List<Move> = if each(true, false) { [:mulligan, birdie_drive] } else { [birdie_drive] }
  tab = open_game([birdie_drive])
  newer = Journal { seed: 1, moves: [birdie_drive] + missed }
  save_from_elsewhere(tab, newer, is_heard: false)
  tab.click("Mulligan")
  expect saved_journal(tab) == newer and tab.has_text(css(".toast"), "that move wasn't made")
  expect_shown(tab, game_after(newer.moves))
  expect tab.is_disabled("Mulligan") == missed.has(:mulligan)
}

test "a tab that catches up to a later basket doesn't offer the old trade" {
  tab = open_box_after(birdie)
  choose(tab, "Lemon Rocket", "Blush Bolt")

  later = Journal { seed: 1, moves: at_basket(2) }
  save_from_elsewhere(tab, later, is_heard: false)
  tab.click("Trade Lemon Rocket for Blush Bolt")
  expect not tab.is_visible("Trade Lemon Rocket for Blush Bolt")
}
