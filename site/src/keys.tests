import test_tabs { css, wait }
import ./helpers { open_game, settings, sign }

with test_tabs

test "a whole throw can be made by keys, and a second press of Space is ignored" {
  tab = open_game([])
  for key in ["3", "left", "left", "right", "up", "d", "d", "a"] { tab.press(key) }
  expect settings(tab) == ["1° left", "71%", "2° right"]
  for key in ["space", "space", "1", "escape"] { tab.press(key) }
  expect sign(tab)[1] == "1"
  expect tab.texts(css(".page h2, .page li b")) == ["Lilac Wren", "71%, 2° right"]
}

test "Space throws only once, however long it's held" {
  tab = open_game([])
  tab.key_down("space")
  for _ in 0..7 {
    wait(1s)
    tab.key_repeat("space")
  }

  tab.key_up("space")
  expect sign(tab) == ["3", "1", "17 m"] and not tab.is_disabled("Throw")
}
