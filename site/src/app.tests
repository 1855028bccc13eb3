import test_tabs { BrowserTab, css, open_tab, wait }

with test_tabs

fn sign(tab: BrowserTab) -> List<Text> { tab.texts(css(".sign dd")) }

test "the first hole has sky above and grass below" {
  tab = open_tab("/")
  wait(1s)
  sky = tab.color_at(css("canvas"), 560.0, 5.0)
  grass = tab.color_at(css("canvas"), 400.0, 450.0)
  expect sky.b > sky.r and grass.g > grass.r > grass.b
}

test "a throw counts only once it has landed, and the controls wait for it" {
  tab = open_tab("/")
  tab.set_frame_rate(4)
  tab.click("Throw")
  wait(1s)
  expect sign(tab) == ["3", "0", "56 m"]
  expect tab.is_disabled("Throw") and tab.is_disabled("Power")
  wait(6s)
  expect sign(tab)[1] == "1" and not tab.is_disabled("Throw")
}
