// Giving up a game for a new box.
import test_tabs { BrowserTab, css }
import ../helpers {
  bag, caption, clear_site_data, expect_shown, open_another_tab, open_box_after, open_game,
  reload_with_save, saved_journal, settings, sign, start_over,
}
import ../rules/game { Game }
import ../rules/positions { birdie, on_hole, on_tee, straight_drive }

with test_tabs

fn expect_new_box(tabs: [BrowserTab]) {
  saved = saved_journal(tabs[0])
  expect saved.seed != 1 and saved.moves.is_empty()
  for tab in tabs {
    expect_shown(tab, Game(saved.seed))
    expect tab.texts(css(".sign .numeral")) == ["Hole 1"]
  }
}

test "starting over asks first, and lasts through a reload" {
  tab = open_game(on_hole(2))
  tab.click("Help")
  tab.click("Start over with a new box")
  tab.click("Cancel")
  expect sign(tab)[1] == "1"
  tab.click("Start over with a new box")
  tab.click("Start over")
  expect tab.count(css("dialog")) == 0 and sign(tab) == ["3", "0", "56 m"]

  dealt = bag(tab)
  tab.reload()
  expect bag(tab) == dealt and dealt != ["Lemon Rocket", "Cherry Fish", "Lilac Wren"]
}

test "starting over while a try is in the air leaves nothing of the meadow" {
  tab = open_box_after(birdie)
  tab.click("Try Sky Turtle")
  expect caption(tab) == ["A throw here costs a try, but no stroke."]
  tab.click("Throw")
  expect tab.is_visible("Skip ahead")
  start_over(tab)

  expect_new_box([tab])
  expect tab.texts(css(".sign h2")) == ["Hole 1 First Light"] and sign(tab) == ["3", "0", "56 m"]
  expect tab.count(css("dialog, .sketch")) == 0 and tab.is_visible("1 left this round")
  expect settings(tab) == ["at the basket", "70%", "flat"]
  tab.press("space")
  expect saved_journal(tab).moves == [straight_drive]
}

test "a save that was started over opens like any other, and goes on saying so" {
  tab = open_game([])
  reload_with_save(tab, `{"seed":1,"moves":[],"replaces":7}`)
  expect bag(tab) == ["Lemon Rocket", "Cherry Fish", "Lilac Wren"]
  expect tab.count(css(".toast")) == 0
  tab.click("Throw")
  expect tab.stored(:unsent, "journal")
    == `{"seed":1,"moves":[{"throw":[0,{"aim":0,"power":70,"tilt":0}]}],"replaces":7}`
}

test "starting over in one tab starts over in another" {
  (first, second) = (open_game(on_tee(4)), open_another_tab())
  start_over(second)
  expect saved_journal(first).moves.is_empty()
  expect_shown(first, Game(saved_journal(first).seed))
}

test "after the site's data is cleared, starting over deals a new box in both tabs" {
  tabs = [open_game(on_tee(2)), open_another_tab()]
  clear_site_data(tabs[0])
  start_over(tabs[each(0, 1)])
  expect_new_box(tabs)
  tabs[0].reload()
  expect_new_box(tabs)
}

type Asked = another_tab | new_box

test "whenever the save is lost, Start over changes every tab's box, and a new tab changes none" {
  set_time_limit(120s)
  var tabs: List<BrowserTab> = [open_game(on_tee(2)), open_another_tab()]
  tabs[0].store(:local, "journal", none)
  left_behind = each(none, some("spoiled"))
  for asked in each([Asked.new_box, :another_tab, :new_box], [:another_tab, :new_box, :new_box]) {
    before = saved_journal(tabs[0])
    tabs[0].store(:unsent, "journal", left_behind)
    match asked {
      :another_tab => tabs.insert(0, open_another_tab())
      :new_box => start_over(tabs[0])
    }

    after = saved_journal(tabs[0])
    expect if asked == :new_box {
      after.seed != before.seed and after.moves.is_empty()
    } else {
      after == before
    }

    var replayed = copy after
    model = replayed.replay()
    for tab in tabs { expect_shown(tab, model) }
  }
}
