// A save that's erased, or that can't be written.
import test_tabs { css, open_blank_tab, role }
import ../helpers {
  bag, clear_site_data, expect_shown, open_another_tab, open_box_after, open_game,
  save_from_elsewhere, saved_journal, sign, throw,
}
import ../rules/journal { Journal }
import ../rules/positions { birdie, game_after, on_hole, on_tee }

with test_tabs

test "a save that's erased or spoiled from outside takes nothing from an open tab" {
  tab = open_game(on_tee(2))
  tab.click("Throw")
  tab.store(:unsent, "journal", each(none, some("spoiled")), is_heard: each(true, false))
  if tab.is_visible("Skip ahead") { tab.click("Skip ahead") }
  throw(tab)
  expect saved_journal(tab).seed == 1 and saved_journal(tab).moves.size == on_tee(2).size + 2
}

test "opening a second tab doesn't throw away a game whose save has gone" {
  tab = open_game(on_tee(4))
  clear_site_data(tab)
  _ = open_another_tab()
  expect_shown(tab, game_after(on_tee(4)))
}

test "after the site's data is cleared, a third tab joins the game that two have open" {
  (first, second) = (open_game(on_tee(2)), open_another_tab())
  clear_site_data(first)
  for tab in [first, second, open_another_tab()] {
    expect bag(tab) == ["Blush Bolt", "Cherry Fish", "Lilac Wren"]
    expect tab.texts(css(".sign .numeral")) == ["Hole 2"]
  }
}

type Mishap = erased | spoiled | never_saved

test "however a game came to be unsaved, a new tab joins it, and it's saved again" {
  set_time_limit(120s)
  mishap = each(Mishap.erased, :spoiled, :never_saved)
  first = open_blank_tab()
  first.set_storage_full(mishap == :never_saved)
  first.visit("/")
  throw(first)
  dealt = bag(first)
  first.set_storage_full(false)
  if mishap == :erased { first.store(:unsent, "journal", none) }
  if mishap == :spoiled { first.store(:unsent, "journal", "spoiled") }

  for tab in [first, open_another_tab()] { expect bag(tab) == dealt and sign(tab)[1] != "0" }

  expect saved_journal(first).moves.size == 1
}

test "play goes on when nothing can be saved" {
  tab = open_game([])
  tab.set_storage_full(true)
  throw(tab)
  throw(tab)
  expect sign(tab)[1] == "2"
}

test "throws that couldn't be saved are saved with the next one that can" {
  tab = open_game(on_tee(4))
  tab.set_storage_full(true)
  throw(tab)
  throw(tab)
  tab.set_storage_full(false)
  throw(tab)
  tab.reload()
  expect sign(tab)[1] == "3" and saved_journal(tab).moves.size == on_tee(4).size + 3
}

test "a game is saved again once full storage has been cleared" {
  tab = open_game(on_tee(4))
  tab.set_storage_full(true)
  throw(tab)
  tab.set_storage_full(false)
  tab.store(:unsent, "journal", none)
  throw(tab)
  expect saved_journal(tab).moves.size == on_tee(4).size + 2
}

test "a tab whose save once failed doesn't save over another's moves" {
  tab = open_game(on_tee(4))
  tab.set_storage_full(true)
  throw(tab)
  tab.set_storage_full(false)
  newer = Journal { seed: 1, moves: on_hole(6) }
  save_from_elsewhere(tab, newer)
  tab.click("Throw")
  expect saved_journal(tab).moves.size == newer.moves.size + 1
}

test "whatever a tab has missed or failed to save, its moves don't erase another's" {
  set_time_limit(120s)
  tab = open_game(on_tee(4))
  tab.set_storage_full(each(false, true))
  throw(tab)
  tab.set_storage_full(false)

  // The other tab has either played on or started over.
  newer = each(Journal { seed: 1, moves: on_hole(6) }, Journal { seed: 2 })
  save_from_elsewhere(tab, newer, is_heard: each(true, false))
  for _ in 0..2 {
    tab.click("Throw")
    tab.press("escape")
    expect saved_journal(tab).seed == newer.seed
    expect saved_journal(tab).moves.starts_with(newer.moves)
  }
}

test "the notice of a failed save never covers Throw, and Space throws once it's dismissed" {
  set_time_limit(120s)
  (width, height, buttons): (Int, Int, List<Text>) = each(
    (
      1280,
      800,
      ["Try Sky Turtle", "Throw", "Skip ahead", "Back to the lost box", "Try Sky Turtle"],
    ),
    (390, 800, ["Choose Lilac Wren", "Choose Sky Turtle", "Trade Lilac Wren for Sky Turtle"]),
    (
      700,
      500,
      [
        "Choose Lilac Wren",
        "Choose Sky Turtle",
        "Trade Lilac Wren for Sky Turtle",
        "Throw",
        "Skip ahead",
      ],
    ),
  )
  tab = open_box_after(birdie)
  tab.resize(width, height)
  tab.set_storage_full(true)
  for button in buttons { tab.click(button) }
  expect tab.has_text(css(".notices"), "couldn't be saved")
  (notice, button) = (tab.bounding_box(role(:alert)), tab.bounding_box("Throw"))
  expect notice.y >= 0.0 and not notice.overlaps(button) and button.y + button.height <= F64(height)

  tab.click("Dismiss")
  tab.press("space")
  expect tab.is_visible("Skip ahead")
}
