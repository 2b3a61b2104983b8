import test_tabs { css, open_tab }
import ./helpers { open_at }

with test_tabs

test "a new player is offered a start, and Space takes it" {
  tab = open_tab("/")
  expect tab.texts(css("button")) == ["Start"]
  tab.press("space")
  expect not tab.is_visible("Start")
}

test "a returning player can start over, but only after saying yes" {
  tab = open_at(3)
  tab.click("Start over")
  expect tab.has_text(css("dialog"), "Your best times are kept.")
  tab.click("Cancel")
  tab.reload()
  expect tab.is_visible("Continue at 6 cm")
  tab.click("Start over")
  tab.click("Forget my progress")
  expect tab.is_visible("Start")
  tab.reload()
  expect tab.texts(css("button")) == ["Start"]
}

test "saved progress that makes no sense is ignored" {
  tab = open_at(3)
  saved = tab.stored(:local, "progress") else panic("nothing was saved")
  inside_a_hole = saved.replace(`"column":0,"row":0`, `"column":1,"row":1`)
  inside_a_wall = saved.replace(`"x":7`, `"x":8`)
  for text in [inside_a_hole, inside_a_wall, "nonsense"] {
    tab.store(:local, "progress", text)
    tab.reload()
    expect tab.is_visible("Start")
  }
}
