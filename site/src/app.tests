import test_tabs { css, open_tab }

test "the sponge is bright where it's solid, and dark in its holes" with test_tabs {
  tab = open_tab("/")
  expect tab.color_at(css("canvas"), 640.0, 400.0).r < 60
  expect tab.color_at(css("canvas"), 720.0, 400.0).r > 200
}
