import test_tabs { css, open_tab, wait }

test "the camera follows her as she runs to the far wall" with test_tabs {
  tab = open_tab("/")
  tab.click("Start")
  wait(2s)
  expect tab.color_at(css("canvas"), 720.0, 380.0).r < 90
  tab.key_down("right")
  wait(2s)
  expect tab.color_at(css("canvas"), 720.0, 380.0).r > 190
}
