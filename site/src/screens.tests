import test_tabs { css, open_tab }

with test_tabs

test "a new player is offered a start, and Space takes it" {
  tab = open_tab("/")
  expect tab.texts(css("button")) == ["Start"]
  tab.press("space")
  expect not tab.is_visible("Start")
}
