import json
import test_tabs { BrowserTab, css, open_blank_tab, open_tab }
import ./helpers {
  bag, canvas, caption, click_each, expect_shown, make_trade, open_another_tab, open_box_after,
  open_game, open_save, reload_with_save, save_from_elsewhere, saved_journal, set_up, settings,
  sign, start_over, tries_left,
}
import ./rules/journal { Journal }
import ./rules/positions {
  at_basket, birdie, birdie_drive, full_round, game_after, on_hole, on_tee, refused_trade,
  straight_drive, trade_of, try_of,
}

with test_tabs

fn make_on_page(tab: BrowserTab, model: Game, move: Move) {
  match move {
    :throw(disc, _) => {
      tab.click(model.looks(disc).name())
      set_up(tab, move)
      tab.click("Throw")
    }
    :trade(given, taken) => {
      tab.click("Open the lost box")
      make_trade(tab, model.looks(given).name(), model.looks(taken).name())
    }
    :try_out(disc, _) => {
      click_each(tab, ["Open the lost box", "Try {model.looks(disc).name()}"])
      set_up(tab, move)
      tab.click("Throw")
    }
    :mulligan => tab.click("Mulligan")
  }
}

type Afterward = skip | reload | leave_flying

test "two tabs that take turns, skip and reload keep to one game" {
  set_time_limit(120s)
  tabs = [open_game([]), open_another_tab()]
  moves = on_hole(3)
  var model = Game(1)

  // Over the three runs, each move is followed by each thing that can come after it.
  shift = each(0..3)
  for i, tab_index in [0, 1, 1, 0, 0, 1, 0] {
    (tab, afterward) = (tabs[tab_index], Afterward.all[(i + shift) % 3])
    if tab.is_visible("Skip ahead") { tab.click("Skip ahead") }
    make_on_page(tab, model, moves[i])
    if afterward == :reload { tab.reload() }
    if afterward == :skip and tab.is_visible("Skip ahead") { tab.click("Skip ahead") }

    next = game_after(moves[..=i])
    for open in tabs {
      expect_shown(open, if open.is_visible("Skip ahead") { model } else { next })
    }

    expect saved_journal(tab) == Journal { seed: 1, moves: moves[..=i] }
    model = next
  }
}

test "a tab that missed another's moves catches up, and doesn't save over them" {
  (played, move) = each((on_tee(1), birdie_drive), (birdie, trade_of("Lemon Rocket", "Blush Bolt")))
  tab = open_game(played)
  newer = Journal { seed: 1, moves: on_hole(2) }
  save_from_elsewhere(tab, newer, is_heard: false)
  make_on_page(tab, game_after(played), move)
  expect saved_journal(tab) == newer
  expect tab.has_text(css(".toast"), "that move wasn't made")
  expect_shown(tab, game_after(newer.moves))
  helpers.throw(tab)
  expect saved_journal(tab).moves.size == newer.moves.size + 1
}

test "a save that's erased or spoiled from outside takes nothing from an open tab" {
  tab = open_game(on_tee(2))
  tab.click("Throw")
  tab.store(:unsent, "journal", each(none, some("spoiled")), is_heard: each(true, false))
  if tab.is_visible("Skip ahead") { tab.click("Skip ahead") }
  helpers.throw(tab)
  expect saved_journal(tab).seed == 1 and saved_journal(tab).moves.size == on_tee(2).size + 2
}

test "opening a second tab doesn't throw away a game whose save has gone" {
  tab = open_game(on_tee(4))
  tab.store(:local, "journal", none)
  tab.store(:unsent, "journal", none)
  _ = open_another_tab()
  expect_shown(tab, game_after(on_tee(4)))
}

type Mishap = erased | spoiled | never_saved

test "however a game came to be unsaved, a new tab joins it, and it's saved again" {
  set_time_limit(120s)
  mishap = each(Mishap.erased, :spoiled, :never_saved)
  first = open_blank_tab()
  first.set_storage_full(mishap == :never_saved)
  first.visit("/")
  helpers.throw(first)
  dealt = bag(first)
  first.set_storage_full(false)
  if mishap == :erased { first.store(:unsent, "journal", none) }
  if mishap == :spoiled { first.store(:unsent, "journal", "spoiled") }

  for tab in [first, open_another_tab()] { expect bag(tab) == dealt and sign(tab)[1] != "0" }

  expect saved_journal(first).moves.size == 1
}

test "starting over in one tab starts over in another" {
  (first, second) = (open_game(on_tee(4)), open_another_tab())
  start_over(second)
  expect saved_journal(first).moves.is_empty()
  expect_shown(first, Game(saved_journal(first).seed))
}

// Two tabs are on hole 2 when the site's data is cleared.
fn open_two_tabs_and_clear() -> List<BrowserTab> {
  tabs = [open_game(on_tee(2)), open_another_tab()]
  tabs[0].store(:local, "journal", none)
  tabs[0].store(:unsent, "journal", none)
  tabs
}

fn expect_new_box(tabs: [BrowserTab]) {
  saved = saved_journal(tabs[0])
  expect saved.seed != 1 and saved.moves.is_empty()
  for tab in tabs {
    expect_shown(tab, Game(saved.seed))
    expect tab.texts(css(".sign .numeral")) == ["Hole 1"]
  }
}

test "after the site's data is cleared, starting over deals a new box in both tabs" {
  tabs = open_two_tabs_and_clear()
  start_over(tabs[each(0, 1)])
  expect_new_box(tabs)
  tabs[0].reload()
  expect_new_box(tabs)
}

test "after the site's data is cleared, a third tab joins the game that two have open" {
  for tab in open_two_tabs_and_clear() + [open_another_tab()] {
    expect bag(tab) == ["Blush Bolt", "Cherry Fish", "Lilac Wren"]
    expect tab.texts(css(".sign .numeral")) == ["Hole 2"]
  }
}

type Asked = another_tab | new_box

test "whenever the save is lost, Start over changes every tab's box, and a new tab changes none" {
  set_time_limit(120s)
  var tabs: List<BrowserTab> = [open_game(on_tee(2)), open_another_tab()]
  tabs[0].store(:local, "journal", none)
  left_behind = each(none, some("spoiled"))
  for asked in each([Asked.new_box, :another_tab, :new_box], [:another_tab, :new_box, :new_box]) {
    before = saved_journal(tabs[0])
    tabs[0].store(:unsent, "journal", left_behind)
    match asked {
      :another_tab => tabs.insert(0, open_another_tab())
      :new_box => start_over(tabs[0])
    }

    after = saved_journal(tabs[0])
    expect if asked == :new_box {
      after.seed != before.seed and after.moves.is_empty()
    } else {
      after == before
    }

    var replayed = copy after
    model = replayed.replay()
    for tab in tabs { expect_shown(tab, model) }
  }
}

test "throws that couldn't be saved are saved with the next one that can" {
  tab = open_game(on_tee(4))
  tab.set_storage_full(true)
  helpers.throw(tab)
  helpers.throw(tab)
  tab.set_storage_full(false)
  helpers.throw(tab)
  tab.reload()
  expect sign(tab)[1] == "3" and saved_journal(tab).moves.size == on_tee(4).size + 3
}

test "a game is saved again once full storage has been cleared" {
  tab = open_game(on_tee(4))
  tab.set_storage_full(true)
  helpers.throw(tab)
  tab.set_storage_full(false)
  tab.store(:unsent, "journal", none)
  helpers.throw(tab)
  expect saved_journal(tab).moves.size == on_tee(4).size + 2
}

test "a tab whose save once failed doesn't save over another's moves" {
  tab = open_game(on_tee(4))
  tab.set_storage_full(true)
  helpers.throw(tab)
  tab.set_storage_full(false)
  newer = Journal { seed: 1, moves: on_hole(6) }
  save_from_elsewhere(tab, newer)
  tab.click("Throw")
  expect saved_journal(tab).moves.size == newer.moves.size + 1
}

test "whatever a tab has missed or failed to save, its moves don't erase another's" {
  set_time_limit(120s)
  tab = open_game(on_tee(4))
  tab.set_storage_full(each(false, true))
  helpers.throw(tab)
  tab.set_storage_full(false)

  // The other tab has either played on or started over.
  newer = each(Journal { seed: 1, moves: on_hole(6) }, Journal { seed: 2 })
  save_from_elsewhere(tab, newer, is_heard: each(true, false))
  for _ in 0..2 {
    tab.click("Throw")
    tab.press("escape")
    expect saved_journal(tab).seed == newer.seed
    expect saved_journal(tab).moves.starts_with(newer.moves)
  }
}

test "a first visit's box lasts through a reload, before any throw" {
  tab = open_tab("/")
  dealt = bag(tab)
  expect_shown(tab, Game(saved_journal(tab).seed))
  tab.reload()
  expect bag(tab) == dealt
}

// Stet puts back what a crash takes from :unsent, and nothing else. test/crash.py tries real ones.
test "a throw is saved where it outlasts a crash" {
  tab = open_game(on_tee(2))
  tab.click("Throw")
  expect saved_journal(tab).moves.size == on_tee(2).size + 1
}

test "an earlier release's save is taken up, but never over a newer one" {
  tab = open_save(json.encode(Journal { seed: 1, moves: on_tee(2) }))
  expect saved_journal(tab).moves == on_tee(2)
  tab.click("Throw")
  tab.reload()
  expect_shown(tab, game_after(saved_journal(tab).moves))
  expect sign(tab)[1] == "1"
}

const unreadable = `{"seed":1,"moves":[{"throw":[99,{"power":500}]}]}`

// A save of the whole round, with a move that the rules refuse just after these.
fn round_refused_after(played: [Move]) -> Text {
  json.encode(Journal { seed: 1, moves: played + [refused_trade] + full_round[played.size..] })
}

fn is_kept(tab: BrowserTab, text: Str) -> Bool {
  tab.stored_keys(:unsent).any(key => tab.stored(:unsent, key) == text)
}

test "the moves after a refused one aren't erased" {
  tab = open_game([])
  text = round_refused_after(on_hole(2))
  tab.store(:unsent, "journal", text)
  helpers.throw(tab)
  expect is_kept(tab, text)
}

test "whatever is wrong with a save, the player is told, and its text is kept" {
  set_time_limit(120s)
  text = each(
    unreadable,
    round_refused_after(on_tee(1)),
    round_refused_after(birdie),
    round_refused_after(full_round),
  )
  tab = open_game([])
  reload_with_save(tab, text)
  expect tab.count(css(".toast")) == 1
  tab.click("Dismiss")
  if tab.is_visible("Open the lost box") {
    tab.click("Open the lost box")
    make_trade(tab, "Lemon Rocket", "Blush Bolt")
  } else {
    helpers.throw(tab)
  }

  tab.reload()
  expect is_kept(tab, text) and tab.stored(:unsent, "journal") != text
  expect tab.count(css(".toast")) == 0
}

type Unfinished = drag | choice | round_up | visit

test "nothing that was half done carries into a game that another tab has moved on" {
  set_time_limit(120s)
  (unfinished, played, later) = each(
    (Unfinished.drag, on_tee(1), Journal { seed: 1, moves: [birdie_drive] }),
    (Unfinished.drag, on_tee(1), Journal { seed: 2 }),
    (Unfinished.choice, birdie, Journal { seed: 1, moves: at_basket(2) }),
    (Unfinished.round_up, at_basket(9), Journal { seed: 1, moves: birdie }),
    (Unfinished.visit, birdie, Journal { seed: 1, moves: at_basket(2) }),
  )
  tab = open_game(played)
  match unfinished {
    :drag => {
      tab.point_at(canvas, 400.0, 200.0)
      tab.pointer_down()
      tab.point_at(canvas, 400.0, 400.0)
    }
    :choice => click_each(tab, ["Open the lost box", "Choose Cherry Fish"])
    :round_up => tab.click("Add up the round")
    :visit => click_each(tab, ["Open the lost box", "Try Sky Turtle"])
  }

  save_from_elsewhere(tab, later)
  if unfinished == :drag { tab.pointer_up() }
  expect saved_journal(tab) == later and tab.screen() == open_another_tab().screen()
}

test "two tabs on the meadow can't both have the last try" {
  set_time_limit(120s)
  played = birdie + List.filled(2, try_of("Sky Turtle"))
  first = open_box_after(played)
  first.click("Choose Cherry Fish")
  first.click("Try Blush Bolt")
  second = open_another_tab()
  make_on_page(second, game_after(birdie), try_of("Toffee Crown"))

  expect tries_left(first) == "0 tries left" and first.is_disabled("Try Blush Bolt")
  expect first.is_checked("Choose Cherry Fish")
  expect saved_journal(first).moves == played + [try_of("Toffee Crown")]
}

test "a tab that missed another's tries doesn't get them back" {
  tab = open_box_after(birdie)
  tab.click("Try Blush Bolt")
  newer = Journal { seed: 1, moves: birdie + List.filled(3, try_of("Sky Turtle")) }
  save_from_elsewhere(tab, newer, is_heard: false)
  tab.click("Throw")
  expect saved_journal(tab) == newer and tries_left(tab) == "0 tries left"
  expect tab.has_text(css(".toast"), "that move wasn't made")
}

test "two tabs can't both have the mulligan" {
  first = open_game([birdie_drive])
  second = open_another_tab()
  expect not first.is_disabled("Mulligan")
  second.click("Mulligan")
  expect first.is_disabled("Mulligan") and first.screen() == second.screen()
  helpers.throw(first)
  expect sign(second)[1] == "1" and second.is_disabled("Mulligan")
}

test "a tab that missed another's moves gets no second mulligan, and takes back no unseen throw" {
  missed: List<Move> = if each(true, false) { [:mulligan, birdie_drive] } else { [birdie_drive] }
  tab = open_game([birdie_drive])
  newer = Journal { seed: 1, moves: [birdie_drive] + missed }
  save_from_elsewhere(tab, newer, is_heard: false)
  tab.click("Mulligan")
  expect saved_journal(tab) == newer and tab.has_text(css(".toast"), "that move wasn't made")
  expect_shown(tab, game_after(newer.moves))
  expect tab.is_disabled("Mulligan") == missed.has(:mulligan)
}

test "starting over while a try is in the air leaves nothing of the meadow" {
  tab = open_box_after(birdie)
  tab.click("Try Sky Turtle")
  expect caption(tab) == ["A throw here costs a try, but no stroke."]
  tab.click("Throw")
  expect tab.is_visible("Skip ahead")
  start_over(tab)

  expect_new_box([tab])
  expect tab.texts(css(".sign h2")) == ["Hole 1 First Light"] and sign(tab) == ["3", "0", "56 m"]
  expect tab.count(css("dialog, .sketch")) == 0 and tab.is_visible("1 left this round")
  expect settings(tab) == ["at the basket", "70%", "flat"]
  tab.press("space")
  expect saved_journal(tab).moves == [straight_drive]
}

test "a save that was started over opens like any other, and goes on saying so" {
  tab = open_game([])
  reload_with_save(tab, `{"seed":1,"moves":[],"replaces":7}`)
  expect bag(tab) == ["Lemon Rocket", "Cherry Fish", "Lilac Wren"]
  expect tab.count(css(".toast")) == 0
  tab.click("Throw")
  expect tab.stored(:unsent, "journal")
    == `{"seed":1,"moves":[{"throw":[0,{"aim":0,"power":70,"tilt":0}]}],"replaces":7}`
}
