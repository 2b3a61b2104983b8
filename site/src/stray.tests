// Fingers that land outside the controls.
import test_tabs { BrowserTab, css, wait }
import ./helpers/boxes { rects }
import ./helpers/opening { open_at, playing_at, start_level, touch_screen }
import ./helpers/playing { drops, moves_at, play }
import ./helpers/races { start_race }
import ./helpers/thumbs { count_lit_arrows, touch_pad }
import ./picture/geometry { Vector }
import ./rules/journey { hideout_at }
import ./rules/progress { Progress }

with test_tabs

const canvas = "canvas"

fn tap_beside_others(tab: BrowserTab, target: Str) {
  tab.finger_down(target, 19.0, 19.0, finger: 3)
  tab.finger_up(finger: 3)
}

test "after a thumb has missed Jump and slid, the pad, Dash and Pause still work" {
  set_time_limit(120s)
  ((width, height), lifts) = (each((844, 390), (390, 844), (568, 320)), each(true, false))
  tab = playing_at(1, device: touch_screen(width, height))
  wait(2_200ms)
  jump = tab.bounding_box("Jump")
  (x, y) = (jump.x + jump.width / 2.0, jump.y - 45.0)
  tab.finger_down(css(canvas), x, y)
  tab.finger_move(css(canvas), x, y + 20.0)
  touch_pad(tab, :down, finger: 2)
  if lifts { tab.finger_up() }
  for _ in 0..4 {
    tap_beside_others(tab, "Dash")
    wait(400ms)
  }

  expect drops(tab) == "1 of 4 dewdrops"
  tap_beside_others(tab, "Pause")
  expect tab.is_visible("Paused")
}

// The parts of a level or a race.
type Part = dive | descent | shrink | race | result

fn during(part: Part, width: Int, height: Int) -> BrowserTab {
  tab = open_at(if part == :shrink { 0 } else { 1 }, device: touch_screen(width, height))
  match part {
    :dive => tab.click(css("button.primary"))
    :descent | :shrink => start_level(tab)
    :race | :result => start_race(tab, 1)
  }

  if part is :shrink | :result {
    play(tab, moves_at(0), () => {})
  }

  tab
}

// The middle of each piece of words, and a grid over the screen, less what's in or by a control.
fn places_to_miss(tab: BrowserTab, width: Int, height: Int) -> List<Vector> {
  controls = rects(tab, ".pad, button")
  grid = List.filled_by(3 * 3, i => {
    Vector { x: 2.0 + F64(i % 3 * (width - 4)) / 2.0, y: 2.0 + F64(i / 3 * (height - 4)) / 2.0 }
  })

  places = rects(tab, ".plate, .result :is(p, h2)").map(it => it.center()) + grid
  places.filter(place => not controls.any(it => it.grown(20.0).has(place)))
}

const slides: List<Vector> = [
  Vector { y: 20.0 },
  Vector { x: 150.0 },
  Vector { y: -60.0 },
  Vector { x: -40.0, y: 40.0 },
]

test "a finger that lands anywhere but on a control does nothing, and the others work as usual" {
  set_time_limit(240s)
  ((width, height), part) = (each((568, 320), (390, 844)), each(Part.all))
  tab = during(part, width, height)
  screen = rects(tab, "main")[0]
  for i, place in places_to_miss(tab, width, height) {
    shown = tab.screen()
    to = screen.grown(-1.0).nearest_to(place + slides[i % slides.size])
    tab.finger_down(css("main"), place.x, place.y)
    tab.finger_move(css("main"), to.x, to.y)
    expect tab.screen() == shown
    if part == :result {
      tap_beside_others(tab, "Levels")
      expect (place, tab.count(css("dialog"))) == (place, 1)
      tab.press("escape")
    } else {
      touch_pad(tab, :down, finger: 2)
      expect (place, count_lit_arrows(tab)) == (place, 1)
      tab.finger_up(finger: 2)
    }

    tab.finger_up()
  }
}

fn is_scrolled_by_a_finger(tab: BrowserTab, box: Str) -> Bool {
  (before, outline) = (rects(tab, "{box} button"), tab.bounding_box(css(box)))
  tab.finger_down(css(box), outline.width / 2.0, outline.height * 0.7)
  tab.finger_move(css(box), outline.width / 2.0, outline.height * 0.7 - 80.0)
  tab.finger_up()
  wait(600ms)
  rects(tab, "{box} button") != before
}

test "a finger scrolls the title, the pause menu and the list, in a window that's too short" {
  set_time_limit(120s)
  tab = open_at(9, device: touch_screen(568, 180))
  expect is_scrolled_by_a_finger(tab, ".screen")
  start_level(tab)
  tab.tap("Pause")
  wait(600ms)
  expect is_scrolled_by_a_finger(tab, ".pause")
  tab.tap("Levels")
  wait(600ms)
  expect is_scrolled_by_a_finger(tab, ".rows")
}
