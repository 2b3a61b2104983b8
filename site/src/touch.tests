import test_tabs { BrowserTab, TestColor, becomes_true, css, open_blank_tab, wait }
import ./helpers/opening { open_at, playing_at, start_level, touch_screen }
import ./helpers/pixels { brightness, color, is_at_far_wall }
import ./helpers/playing { dash_down, drops, moves_at, play }
import ./helpers/races { start_race }
import ./helpers/thumbs { count_lit_arrows, pad, place_on_pad, slide_on_pad, touch_pad }

with test_tabs

const phone = touch_screen(390, 740)

test "a thumb points to the nearest arrow, or to none from the middle" {
  expect direction_of(-40.0, 30.0) == :left and direction_of(40.0, -30.0) == :right
  expect direction_of(30.0, -40.0) == :up and direction_of(-30.0, 40.0) == :down
  expect direction_of(8.0, 8.0) is none
}

test "one thumb runs while the other jumps, and she gathers the first drop" {
  tab = playing_at(0, device: phone)
  touch_pad(tab, :left)
  slide_on_pad(tab, :right)
  wait(700ms)
  tab.finger_down("Jump", 30.0, 30.0, finger: 2)
  wait(300ms)
  tab.finger_up(finger: 2)
  wait(1s)
  expect drops(tab) == "1 of 3 dewdrops" and is_at_far_wall(tab)
}

test "the dash button takes her across the room" {
  tab = playing_at(0, device: phone)
  for _ in 0..3 {
    tab.tap("Dash")
    wait(500ms)
  }

  expect is_at_far_wall(tab)
}

test "she stops when the browser takes the touch away" {
  tab = playing_at(0, device: phone)
  touch_pad(tab, :right)
  tab.cancel_touch()
  wait(2s)
  expect not is_at_far_wall(tab)
}

test "a player with a keyboard sees keys, and one with a phone sees buttons" {
  desk = playing_at(0)
  expect desk.is_visible("Space") and not desk.is_visible("Jump")
  desk.close()
  handheld = playing_at(0, device: phone)
  expect handheld.is_visible("Jump") and not handheld.is_visible("Space")
}

test "she runs on after a second finger has brushed the pad" {
  tab = playing_at(0, device: phone)
  touch_pad(tab, :right)
  touch_pad(tab, none, finger: 2)
  tab.finger_up(finger: 2)
  slide_on_pad(tab, :right)
  wait(2s)
  expect is_at_far_wall(tab)
}

// The screen's middle column, from her head down to the floor, shows how high she is.
fn column_of(tab: BrowserTab) -> List<TestColor> {
  List.filled_by(12, i => tab.color_at(css("canvas"), 195.0, 330.0 + F64(i) * 8.0))
}

// What the player sees a moment after holding a control, with or without a second finger's touch.
fn after_holding(target: Str, x: F64, lifted: Int?) -> (List<TestColor>, Int) {
  tab = playing_at(0, device: phone)
  tab.finger_down(target, x, 40.0)
  if lifted is some(finger) {
    tab.finger_down(target, x - 6.0, 46.0, finger: 2)
    tab.finger_up(finger: finger)
  }

  wait(400ms)
  seen = (column_of(tab), count_lit_arrows(tab))
  tab.close()
  seen
}

test "a control is held for as long as any finger is on it" {
  set_time_limit(120s)
  (target, x) = each((css(pad), place_on_pad(:right).x), (Text("Jump"), 40.0))
  alone = after_holding(target, x, none)
  for lifted in [1, 2] { expect after_holding(target, x, lifted) == alone }
}

test "a thumb that lifts while the game is paused holds nothing afterward" {
  tab = playing_at(0, device: phone)
  touch_pad(tab, :right)
  expect count_lit_arrows(tab) == 1
  tab.hide()
  tab.show()
  tab.finger_move(css("dialog"), 100.0, 400.0)
  tab.finger_up()
  tab.tap("Resume")
  wait(2s)
  expect count_lit_arrows(tab) == 0 and not is_at_far_wall(tab)
}

fn is_muted(tab: BrowserTab) -> Bool { tab.attribute("Mute", "aria-pressed") == "true" }

test "a second finger mutes the game and she runs on, and it can pause the game too" {
  tab = playing_at(0, device: phone)
  touch_pad(tab, :right)
  tab.finger_down("Mute", 19.0, 19.0, finger: 2)
  tab.finger_up(finger: 2)
  expect is_muted(tab)
  wait(2s)
  expect is_at_far_wall(tab)

  tab.finger_down("Pause", 19.0, 19.0, finger: 2)
  tab.finger_up(finger: 2)
  expect tab.is_visible("Paused")
  tab.finger_up()
  wait(500ms)
  expect tab.is_visible("Paused")
}

// What a finger does once it has landed on a button.
type Gesture = lifts | wobbles | slides_off | slides_off_and_back | is_canceled

fn finish(tab: BrowserTab, target: Str, gesture: Gesture) {
  if gesture == :is_canceled { return tab.cancel_touch() }
  path: List<F64> = match gesture {
    :wobbles => [36.0]
    :slides_off => [120.0]
    :slides_off_and_back => [120.0, 19.0]
    else => []
  }

  for y in path { tab.finger_move(target, 19.0, y, finger: 3) }
  tab.finger_up(finger: 3)
}

test "Pause and Mute act once as a finger lifts from them, whatever other fingers are down" {
  set_time_limit(240s)
  held: List<Text> = each([], [css(pad)], [css(pad), "Jump"], [css("canvas")])
  tab = playing_at(0, device: phone)
  for gesture in Gesture.all {
    for target in ["Mute", "Pause"] {
      was_muted = is_muted(tab)
      for i, other in held {
        box = tab.bounding_box(other)
        tab.finger_down(other, box.width / 4.0, box.height / 2.0, finger: i + 1)
      }

      tab.finger_down(target, 19.0, 19.0, finger: 3)
      expect is_muted(tab) == was_muted and tab.count(css("dialog")) == 0
      finish(tab, target, gesture)
      if gesture != :is_canceled {
        for i in 0..held.size { tab.finger_up(finger: i + 1) }
      }

      wait(400ms)
      is_paused = tab.is_visible("Paused")
      if is_paused { tab.click("Resume") }
      acts = gesture is :lifts | :wobbles
      expect (gesture, is_paused, is_muted(tab) != was_muted)
        == (gesture, acts and target == "Pause", acts and target == "Mute")
    }
  }
}

test "a lone tap, a click and the keyboard each mute or pause just once, in any order" {
  set_time_limit(120s)
  tab = playing_at(0, device: phone)
  for way in ["tap", "click", "tap", "enter", "click", "tap", "tap"] {
    was_muted = is_muted(tab)
    for target in ["Mute", "Pause"] {
      match way {
        "tap" => tab.tap(target)
        "click" => tab.click(target)
        else => tab.press_in(target, way)
      }
    }

    wait(400ms)
    expect tab.is_visible("Paused")
    tab.click("Resume")
    expect is_muted(tab) != was_muted
  }
}

test "a pause lets go of a thumb that's on the pad, even if the page never hears it lift" {
  tab = playing_at(0, device: phone)
  touch_pad(tab, :right)
  tab.press("escape")
  expect count_lit_arrows(tab) == 0
  tab.press("escape")
  wait(2s)
  expect not is_at_far_wall(tab)
}

// Her room is three tiles across, so its wall is a tile to her right only once she has run to it.
fn is_in_mid_room(tab: BrowserTab) -> Bool {
  [-1.0, 1.0].all(right => brightness(color(tab, right, -0.8)) < 280)
}

test "a finger that lifts during the zoom out doesn't run her in the level after it" {
  set_time_limit(240s)
  tab = playing_at(8, device: touch_screen(800, 600))
  play(tab, moves_at(8), () => {})
  expect tab.has_text(css(".banner"), "Now she’s")
  touch_pad(tab, :right)
  expect becomes_true(2s, () => tab.is_visible("Skip"))
  tab.finger_up()
  tab.tap("Skip")
  expect tab.name_of(css("button.primary")) == "Keep going down"
  start_level(tab)
  wait(2s)
  expect tab.has_text(css(".place"), "Level 10 of") and is_in_mid_room(tab)

  touch_pad(tab, :right)
  wait(1s)
  expect not is_in_mid_room(tab)
}

fn racing_by_touch() -> BrowserTab {
  tab = open_at(1, device: phone)
  start_race(tab, 1)
  tab
}

test "a thumb that's on the pad through a race's R stays lit, and runs her once it moves" {
  set_time_limit(120s)
  tab = racing_by_touch()
  touch_pad(tab, :right)
  tab.press("r")
  wait(2s)
  expect count_lit_arrows(tab) == 1 and not is_at_far_wall(tab)
  slide_on_pad(tab, :right)
  wait(2s)
  expect is_at_far_wall(tab)
}

test "a thumb that's on the pad as a race ends holds nothing in the next" {
  set_time_limit(120s)
  (tab, moves) = (racing_by_touch(), moves_at(0))
  play(tab, moves[..moves.size - 1], () => {})
  touch_pad(tab, :right, finger: 2)
  dash_down(tab)
  wait(100ms)
  tab.tap("Race again")
  slide_on_pad(tab, :right, finger: 2)
  wait(2s)
  expect count_lit_arrows(tab) == 0 and not is_at_far_wall(tab)
}

test "a thumb can land in the pad's middle and slide to an arrow, and a key lights no arrow" {
  tab = playing_at(0, device: phone)
  tab.key_down("left")
  touch_pad(tab, none)
  expect count_lit_arrows(tab) == 0
  slide_on_pad(tab, :right)
  wait(2s)
  expect count_lit_arrows(tab) == 1 and is_at_far_wall(tab)
}
