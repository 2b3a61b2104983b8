import ../controls { Controls }
import ../game { zooming_out_at }
import ./camera

// The shot in each frame of the last zoom out, at ten frames a second.
fn shots_of_ending(screen: Rect) -> List<Shot> {
  var game = zooming_out_at(9), controls = Controls()
  var shots = List<Shot>()
  while game.scene == :revealing {
    _ = game.advance(100.0, edit controls)
    shots.push(camera.shot_of(game, screen))
  }

  shots
}

test "the zoom out shows the width of each arena in turn, from hers to the whole sponge" {
  (right, bottom) = each((800.0, 600.0), (390.0, 800.0), (1_920.0, 1_080.0))
  screen = Rect { left: 0.0, top: 0.0, right, bottom }
  var seen = Set<Text>()
  for shot in shots_of_ending(screen) {
    for outline in outlines(shot) {
      is_legible = outline.label_opacity > 0.5 and screen.grown(-13.0).has(outline.label_center())
      if is_legible { seen.add(outline.label) }
    }
  }

  labels = seen.map(label => label)
  expect labels == List.filled_by(10, levels => measure.arena_width(9 - levels))
  expect labels.first() == "9.3 mm" and labels.last() == "182 m"
}

test "each outline goes around her, and its label is true to its size on the screen" {
  shots = shots_of_ending(Rect { left: 0.0, top: 0.0, right: 800.0, bottom: 600.0 })
  for shot in shots {
    sponge_width = shot.ancestor(9).rect.width()
    for outline in outlines(shot) {
      (amount, some(unit)) = outline.label.cut(' ') else panic("a label has no unit")
      per_meter = if unit == "mm" { 1_000.0 } else if unit == "cm" { 100.0 } else { 1.0 }
      meters = (amount.to_float() else panic("a label has no number")) / per_meter

      // A label is rounded to two figures, and the whole sponge is 182.25 m wide.
      expect (meters / 182.25 * sponge_width / outline.rect.width()).is_near(1.0, 0.05)
      expect outline.rect.has(shot.on_screen)
    }
  }
}

test "a phone that's held sideways shows the width of the arena above hers" {
  screen = Rect { left: 0.0, top: 0.0, right: 667.0, bottom: 330.0 }
  expect shots_of_ending(screen).flat_map(outlines).any(outline => {
    outline.label == "2.8 cm" and outline.label_opacity > 0.5 and screen.has(outline.label_center())
  })
}
