import test_tabs { css, open_tab }

test "the first hole has sky above and grass below" with test_tabs {
  tab = open_tab("/")
  (sky, grass) =
    (tab.color_at(css("canvas"), 400.0, 5.0), tab.color_at(css("canvas"), 400.0, 450.0))
  expect sky.b > sky.r and grass.g > grass.r > grass.b
}
