import test_tabs { wait }
import ../game { Game }
import ../helpers/boxes { window_of }
import ../helpers/driver { Driver }
import ../helpers/opening { owed_at }
import ./camera
import ./labels { read_label }

// Each frame of the zoom out that follows this many checkpoints, at ten frames a second.
fn frames_of_ending(depth: Size) -> List<Game> {
  var driver = Driver.in_descent(depth - 1), frames = List<Game>()
  driver.reach_checkpoint()
  while driver.game.scene != :revealing { driver.let_pass(0.02) }
  while driver.game.scene == :revealing {
    driver.show_frame(100.0)
    frames.push(driver.game)
  }

  frames
}

fn shots_of_ending(screen: Rect) -> List<Shot> {
  frames_of_ending(9).map(game => camera.shot_of(game, screen))
}

// This is enough for the longest of these labels.
fn room_for(outline: Outline) -> Rect {
  Vector { x, y } = outline.label_center()
  Rect { left: x - 45.0, top: y - 15.0, right: x + 45.0, bottom: y + 15.0 }
}

// The labels that could be read in some frame with no other touching them, in the order that they
// come.
fn legible_labels(frames: [Game], screen: Rect) -> List<Text> {
  var seen = Set<Text>()
  for game in frames {
    shown = outlines(camera.shot_of(game, screen), screen).filter(it => it.label_opacity > 0.0)
    for outline in shown {
      is_clear = shown.count(other => room_for(other).overlaps(room_for(outline))) == 1
      is_on_screen = screen.grown(-13.0).has(outline.label_center())
      if outline.label_opacity > 0.5 and is_clear and is_on_screen { seen.add(outline.label) }
    }
  }

  seen.map(label => label)
}

test "in any window, the zoom out shows the width of each arena in turn, from hers to the sponge" {
  set_time_limit(120s)
  (depth, hers) = each((9, "9.3 mm"), (18, "470 nm"))
  frames = frames_of_ending(depth)
  widths = List.filled_by(depth + 1, levels => measure.arena_width(depth - levels))
  expect widths.first() == hers and widths.last() == "182 m"

  sides = [280, 330, 390, 480, 600, 800, 1_080, 1_920]
  for width in sides {
    for height in sides {
      screen = window_of(width, height)
      expect (screen, legible_labels(frames, screen)) == (screen, widths)
    }
  }
}

test "each outline goes around her, and its label is true to its size on the screen" {
  screen = window_of(800, 600)
  for shot in shots_of_ending(screen) {
    sponge_width = shot.ancestor(9).rect.width()
    for outline in outlines(shot, screen) {
      (amount, some(unit)) = outline.label.cut(' ') else panic("a label has no unit")
      per_meter = if unit == "mm" { 1_000.0 } else if unit == "cm" { 100.0 } else { 1.0 }
      meters = (amount.to_float() else panic("a label has no number")) / per_meter

      // A label is rounded to two figures, and the whole sponge is 182.25 m wide.
      expect (meters / 182.25 * sponge_width / outline.rect.width()).is_near(1.0, 0.05)
      expect outline.rect.has(shot.on_screen)
    }
  }
}

test "a phone that's held sideways shows the width of the arena above hers" {
  screen = window_of(667, 330)
  expect shots_of_ending(screen).flat_map(shot => outlines(shot, screen)).any(outline => {
    outline.label == "2.8 cm" and outline.label_opacity > 0.5 and screen.has(outline.label_center())
  })
}

test "the label of an arena isn't covered by that of the next, when they share a lower edge" {
  screen = window_of(800, 600)
  expect shots_of_ending(screen).any(shot => {
    shown = outlines(shot, screen).filter(outline => {
      outline.label_opacity > 0.0 and screen.has(outline.label_center())
    })

    shown.any(it => it.label == "2.8 cm") and not shown.any(it => it.label == "8.3 cm")
  })
}

test "the words that are painted on the labels are the true sizes, in order" with test_tabs {
  set_time_limit(240s)
  tab = owed_at(9)
  tab.resize(800, 600, pixel_ratio: 2.0)
  tab.click("See the ending")

  // A Game beside the page's says where each label is, once it has fully come in.
  screen = window_of(800, 600)
  var driver = Driver.at_title(9)
  driver.game.reveal()
  expect camera.shot_of(driver.game, screen).levels_out == 0.0
  var painted = Map<Text, Text>()
  while driver.game.scene == :revealing {
    wait(100ms)
    driver.show_frame(100.0)
    for outline in outlines(camera.shot_of(driver.game, screen), screen) {
      is_whole = outline.label_opacity == 1.0 and screen.grown(-45.0).has(outline.label_center())
      if is_whole and not painted.has(outline.label) {
        painted[outline.label] = read_label(tab, outline.label_center())
      }
    }
  }

  expect painted.values().join(", ")
    == "9.3 mm, 2.8 cm, 8.3 cm, 25 cm, 75 cm, 2.3 m, 6.8 m, 20 m, 61 m, 182 m"
}
