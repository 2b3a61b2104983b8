// Paints the sponge: its face, the tunnels through it, and the marks on its doomed squares.
import browser
import ./geometry { Rect, Vector, share, square }
import ./palette { Palette }
import ./strokes { Pen, add_line, add_rect, fill_rects, fill_shape, stroke }
import ./survey { Shot, Survey, outer_parts }

// `urgency` runs from 0 to 1 as the next round comes closer.
pub data Carpet { shot: Shot, round: Size, urgency: F64, colors: Palette }

// `scratch` is a spare canvas, on which to make a stamp.
pub fn Carpet.draw(self, pen: Pen, scratch: Pen, screen: Rect) {
  survey = Survey.of(@shot, @round, screen)
  fill_rects(pen, [screen], palette.night)
  fill_rects(pen, survey.slabs.map(slab => slab.grown(0.5)), @colors.face)
  draw_tunnels(pen, survey.holes, screen, @colors)
  @draw_distance(pen, survey.holes, screen)
  @draw_stamps(pen, scratch, survey)
  draw_marks(pen, survey.doomed, @urgency, @colors)
}

// The far end of a hole, in perspective. A hole is deep in proportion to its width, up to a point,
// so that the look doesn't change as the camera zooms.
fn far_end(hole: Rect, screen: Rect) -> Rect {
  depth = min(hole.width() * 0.4, 60.0)
  nearer = depth / (depth + max(screen.width(), screen.height()) * 0.75)
  first = hole.nearest_to(hole.corner().toward(screen.center(), nearer))
  last = hole.nearest_to(Vector { x: hole.right, y: hole.bottom }.toward(screen.center(), nearer))
  Rect { left: first.x, top: first.y, right: last.x, bottom: last.y }
}

fn draw_tunnels(pen: Pen, holes: [Rect], screen: Rect, colors: Palette) {
  fill_rects(pen, holes, colors.wall)
  for hole in holes {
    end = far_end(hole, screen)
    draw_ledge(pen, hole, end, hole.bottom, end.bottom, colors.floor)
    draw_ledge(pen, hole, end, hole.top, end.top, colors.ceiling)
  }

  fill_rects(pen, holes.map(hole => far_end(hole, screen)), colors.back)
}

// A tunnel's floor or ceiling, which runs from `near_y` at its mouth to `far_y` at its end.
fn draw_ledge(pen: Pen, hole: Rect, end: Rect, near_y: F64, far_y: F64, color: Str) {
  if (near_y - far_y).abs() < 0.5 { return }
  corners = [
    Vector { x: hole.left, y: near_y },
    Vector { x: hole.right, y: near_y },
    Vector { x: end.right, y: far_y },
    Vector { x: end.left, y: far_y },
  ]
  fill_shape(pen, corners, color)
}

// Through the larger holes, a dim copy of the sponge drifts by in the distance. It has no marks, so
// no round may change it. It has had more rounds than could be seen, and shows its larger holes.
fn Carpet.draw_distance(self, pen: Pen, holes: [Rect], screen: Rect) {
  shot = Shot { ..@shot, levels_out: @shot.levels_out + 1.1 }
  survey = Survey.of(shot, shot.path.size + 10, screen)
  pen.save()

  // There's nothing beyond the whole sponge, so it fades as that comes into view.
  pen.global_alpha = share(@shot.levels_out - F64(@shot.path.size), 0.7, 0.0)
  pen.begin_path()
  for hole in holes {
    if hole.width() > 60.0 { add_rect(pen, far_end(hole, screen)) }
  }

  pen.clip()
  fill_rects(pen, [screen], @colors.far)
  fill_rects(pen, survey.holes, @colors.back)
  pen.restore()
}

// The finest squares fade in as they grow to a pixel, or the zoom would flicker.
pub fn visibility(square_width: F64) -> F64 { share(square_width, 1.0 / 3.0, 1.0) }

// A stamp has the holes of its own rounds, and the marks of the round after them.
fn Carpet.draw_stamps(self, pen: Pen, scratch: Pen, survey: Survey) {
  first = survey.stamps.first() else return
  whole = square(Vector {}, F64(scratch.canvas.width))
  scratch.clear_rect(0, 0, whole.right, whole.bottom)
  var squares: List<Rect> = [whole]
  for round in 1..=min(survey.stamp_rounds + 1, 4) {
    is_doomed = round > survey.stamp_rounds
    strength = if is_doomed { tint(@urgency) } else { 1.0 }
    scratch.global_alpha = strength * visibility(first.width() / 3.0.powi(round))
    middles = squares.map(rect => rect.grown(-rect.width() / 3.0))
    fill_rects(scratch, middles, if is_doomed { @colors.ink } else { @colors.back })
    if round < 4 { squares = squares.flat_map(rect => outer_parts(rect, whole)) }
  }

  pen.image_smoothing_quality = :medium
  for rect in survey.stamps {
    pen.draw_image(scratch.canvas, rect.left, rect.top, rect.width(), rect.height())
  }
}

// A doomed square darkens as its round comes closer.
fn tint(urgency: F64) -> F64 { 0.13 + 0.3 * urgency }

// A doomed square is always tinted, and is crossed too if there's room.
fn draw_marks(pen: Pen, doomed: [Rect], urgency: F64, colors: Palette) {
  first = doomed.first() else return
  pen.save()
  pen.global_alpha = tint(urgency)
  fill_rects(pen, doomed, colors.ink)
  if first.width() > 6.0 {
    pen.global_alpha = 0.2 + 0.8 * urgency
    pen.begin_path()
    for rect in doomed { add_cross(pen, rect.grown(-rect.width() * 0.27)) }
    stroke(pen, colors.ink, min(first.width() * 0.09, 6.0))
  }

  pen.restore()
}

fn add_cross(pen: Pen, rect: Rect) {
  add_line(pen, [rect.corner(), Vector { x: rect.right, y: rect.bottom }])
  add_line(pen, [Vector { x: rect.right, y: rect.top }, Vector { x: rect.left, y: rect.bottom }])
}
