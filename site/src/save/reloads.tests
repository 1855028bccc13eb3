// One tab, whose game lasts through a reload.
import test_tabs { open_tab }
import ../helpers { bag, expect_shown, open_game, saved_journal, sign }
import ../rules/game { Game }
import ../rules/positions { on_tee }

with test_tabs

test "a first visit's box lasts through a reload, before any throw" {
  tab = open_tab("/")
  dealt = bag(tab)
  expect_shown(tab, Game(saved_journal(tab).seed))
  tab.reload()
  expect bag(tab) == dealt
}

test "a reload in mid-flight doesn't take the throw back" {
  tab = open_game([])
  tab.click("Throw")
  tab.reload()
  expect sign(tab) == ["3", "1", "17 m"]
}

// Stet puts back what a crash takes from :unsent, and nothing else. test/crash.py tries real ones.
test "a throw is saved where it outlasts a crash" {
  tab = open_game(on_tee(2))
  tab.click("Throw")
  expect saved_journal(tab).moves.size == on_tee(2).size + 1
}
