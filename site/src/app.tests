import test_tabs { TestColor, css, wait }
import ./helpers/opening { playing_at, start_level }
import ./helpers/pixels { brightness, color, is_at_far_wall, is_reddish }
import ./helpers/playing { moves_at, play }
import ./rules/journey { Tally }

with test_tabs

test "the camera follows her as she runs to the far wall" {
  tab = playing_at(0)
  expect not is_at_far_wall(tab)
  tab.key_down(each("right", "d"))
  wait(2s)
  expect is_at_far_wall(tab)
}

test "D runs her, unless it goes down with Ctrl, Alt or Meta held" {
  set_time_limit(120s)
  tab = playing_at(0)
  modifier = each("ctrl", "alt", "meta")
  tab.key_down(modifier)
  tab.key_down("d")
  tab.key_up(modifier)
  wait(2s)
  expect not is_at_far_wall(tab)
  tab.key_up("d")
  tab.key_down("d")
  wait(2s)
  expect is_at_far_wall(tab)
}

test "a doomed square is marked until its round and is a hole after it, at any depth" {
  set_time_limit(120s)
  tab = playing_at(each(1, 60))

  // Under her floor is a solid tile, and under that a doomed one, at the middle of which is a
  // cross.
  for _ in 0..2 {
    wait(1s)
    (solid, mark) = (brightness(color(tab, 0.0, 1.05)), brightness(color(tab, 0.0, 1.86)))
    expect solid > 380 and 100 < mark < solid - 120
    expect brightness(color(tab, 0.0, 2.2)) > 250
  }

  wait(1_200ms)
  expect brightness(color(tab, 0.0, 2.2)) < 250 and brightness(color(tab, 1.0, 1.86)) > 330
}

test "the drops, the checkpoint and a jammed bit are drawn in their own blocks" {
  tab = playing_at(4)
  wait(3s)

  // She's in block (7, 4), 1.14 tiles below its center, and a block is three tiles across.
  drop = color(tab, 9.0, -10.0)
  expect drop.b > 200 and drop.r < 120
  expect is_reddish(color(tab, 3.44, -1.58))
  tab.close()

  first = playing_at(0)
  checkpoint = color(first, 12.0, 1.86)
  expect checkpoint.g > 240 and checkpoint.r < 130
}

test "a jump lifts her as far on the screen sixty sizes down as it does near the top" {
  set_time_limit(120s)
  tab = playing_at(each(1, 60))
  expect brightness(color(tab, 0.0, 0.08)) > 700
  tab.key_down("space")

  // In the first tenth of a second she rises 0.95 tiles, and the camera follows by 0.33 of a tile.
  wait(100ms)
  expect brightness(color(tab, 0.0, 0.08)) < 400
  expect brightness(color(tab, 0.0, -0.45)) > 700
}

// The screen's middle column in each frame of a jump, whose key is held for this many frames.
fn frames_of_jump(key: Str, held_frames: Int) -> List<List<TestColor>> {
  tab = playing_at(0)
  tab.key_down(key)
  frames = List.filled_by(6, frame => {
    if frame == held_frames { tab.key_up(key) }
    wait(100ms)
    List.filled_by(12, i => color(tab, 0.0, F64(i) * 0.3 - 1.5))
  })

  tab.close()
  frames
}

test "Z makes her jump just as Space does, whether it's tapped or held" {
  set_time_limit(120s)
  (tapped, held) = (frames_of_jump("space", 1), frames_of_jump("space", 5))
  expect tapped != held
  expect frames_of_jump("z", 1) == tapped and frames_of_jump("z", 5) == held
}

test "the drill turns her room red before it catches her there" {
  set_time_limit(120s)
  tab = playing_at(1)
  caught = "Caught! You keep your dewdrops."

  // It sets off at 2.2 s, and covers 9.36 tiles at 2.2 a second, so it marks her room at 6.45 s.
  wait(6_400ms)
  expect not is_reddish(color(tab, 0.3, -1.0))
  wait(800ms)
  expect is_reddish(color(tab, 0.3, -1.0)) and not tab.is_visible(caught)
  wait(100ms)
  expect tab.is_visible(caught)
  wait(1s)
  expect not tab.is_visible(caught)
}

test "the last checkpoint leads to the zoom out, the ending, and then on down" {
  set_time_limit(240s)
  tab = playing_at(8, tally: Tally { ticks: 30_000, catches: 7 })
  moves = moves_at(8)
  play(tab, moves, () => {})
  wait(2s)
  expect tab.count(css("h2")) == 0
  tab.click("Skip")
  expect tab.texts(css("h2")) == ["Her hiding place is 343 µm wide"]
  expect tab.has_text(css(".lead"), "It would take 531,441 of them")

  // She reaches the checkpoint partway through her last move.
  seconds = (moves.size - 1) / 5
  expect tab.texts(css(".tally dd")) == ["5:{seconds.zero_pad(2)}", "7 times", "12"]

  // The sponge is 384 pixels wide around (576, 300), with its great hole in the middle.
  expect brightness(tab.color_at(css("canvas"), 576.0, 260.0)) < 80
  expect brightness(tab.color_at(css("canvas"), 790.0, 260.0)) < 80
  expect brightness(tab.color_at(css("canvas"), 641.0, 235.0)) > 150

  // This hole from the third round is small enough to come from a stamp.
  expect brightness(tab.color_at(css("canvas"), 405.0, 129.0)) < 80

  start_level(tab)
  expect tab.texts(css(".place > *")) == ["Deeper Still", "Level 10 of 18 · 82 µm tall"]
}

test "the game goes on in a window of any shape" {
  (width, height) = each((40, 30), (2_000, 120), (120, 1_400))
  tab = playing_at(2)
  tab.resize(width, height)
  wait(300ms)
  expect tab.attribute(css("progress"), "value") == "190"
}

test "random presses and reloads break nothing" {
  set_time_limit(120s)
  tab = playing_at(1)
  tab.run_random_steps(30)
  expect tab.count(css("canvas")) == 1
}
