import test_tabs { BrowserTab, css, wait }
import ./helpers/opening { playing_at, start_level }
import ./helpers/playing { drops, moves_at, play }

with test_tabs

test "a level says where she is, and counts down to its round" {
  tab = playing_at(2)
  expect tab.texts(css(".place > *")) == ["The Long Drop", "Level 3 of 9 · 18 cm tall"]
  expect drops(tab) == "0 of 4 dewdrops"
  wait(2_100ms)
  expect tab.is_visible("Round 6 takes every square marked ✕")
  wait(200ms)
  expect tab.count(css("progress")) == 0 and tab.texts(css("[role=timer]")) == ["0:02"]
}

test "the first level teaches each move, and its checkpoint shrinks her and is saved" {
  set_time_limit(120s)
  tab = playing_at(0)
  var seen = Set<(Text, Text)>()
  play(tab, moves_at(0), () => {
    for advice in tab.texts(css(".advice .words")) { seen.add((drops(tab), advice)) }
  })

  expect seen == Set.of([
    ("0 of 3 dewdrops", "Run and jump to catch the lower dewdrop."),
    ("1 of 3 dewdrops", "Jump at the wall, and keep jumping to climb it."),
    ("2 of 3 dewdrops", "The arrows mark thin walls. Get level with one, and dash through."),
    ("3 of 3 dewdrops", "That’s every drop. Aim down, and dash to the green checkpoint."),
  ])
  expect tab.is_visible("Now she’s as tall as a goose")
  expect tab.is_visible("Level 2 of 9 · 54 cm tall")
  tab.reload()
  expect tab.is_visible("Continue at 54 cm")
}

test "the sound can be turned off by its button or by M, and stays off after a reload" {
  tab = playing_at(0)
  tab.click("Mute")
  tab.reload()
  start_level(tab)
  expect tab.attribute("Mute", "aria-pressed") == "true"
  tab.press("m")
  expect tab.attribute("Mute", "aria-pressed") == "false"
}
