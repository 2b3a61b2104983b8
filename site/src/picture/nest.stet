// On the way in and out, outlines each arena that she has been through and rings her hole.
import browser
import math { tau }
import ../measure
import ./geometry { Rect, Vector, share }
import ./palette { night }
import ./strokes { Pen, fill, stroke, stroke_rect }
import ./survey { Anchor, Shot }

// An arena on the screen, and how wide it really is. Its label fades sooner than its lines do.
data Outline { rect: Rect, label: Text, opacity: F64, label_opacity: F64 }

// Only the arenas from a few levels either side of the camera's are of a size to see.
fn outlines(shot: Shot, screen: Rect) -> List<Outline> {
  var found = List<Outline>()
  camera_level = shot.levels_out.floor().to_int_clamped()
  for levels in max(camera_level - 6, 0)..=min(camera_level, shot.path.size) {
    Anchor { address, rect } = shot.ancestor(levels)
    opacity = share(shot.levels_out, 0.0, 0.5) * share(rect.width(), 3.0, 12.0)

    // Two labels could be in the same place, so each comes in only as the one inside it goes.
    inner = if levels == 0 { 0.0 } else { label_share(rect.width() / 3.0, screen) }
    label_opacity = opacity * (label_share(rect.width(), screen) - inner)
    found.push(Outline { rect, label: measure.arena_width(address.size), opacity, label_opacity })
  }

  found
}

// She's in the middle of the screen, so an arena's lower edge may not come into view until the
// arena is half as wide as the screen's shorter side. Its label fades a little after that.
fn label_share(arena_width: F64, screen: Rect) -> F64 {
  share(arena_width / min(screen.width(), screen.height()), 0.3, 0.35)
}

// The labels go on last, since an arena's lower edge may be part of the next one's.
pub fn draw(pen: Pen, shot: Shot, screen: Rect, seconds: F64) {
  pen.save()
  pen.font = "600 15px system-ui, sans-serif"
  pen.text_baseline = :middle
  pen.line_join = :round
  found = outlines(shot, screen)
  for outline in found { outline.draw_lines(pen) }
  for outline in found { outline.draw_label(pen) }
  pen.global_alpha = share(shot.levels_out, 0.5, 1.2)
  draw_ring(pen, shot.on_screen, seconds)
  pen.restore()
}

fn Outline.label_center(self) -> Vector { Vector { x: @rect.center().x, y: @rect.bottom } }

fn Outline.draw_lines(self, pen: Pen) {
  pen.global_alpha = @opacity
  stroke_rect(pen, @rect, night, min(@rect.width() / 8.0, 8.0))
  stroke_rect(pen, @rect, "white", min(@rect.width() / 20.0, 3.5))
}

fn Outline.draw_label(self, pen: Pen) {
  pen.global_alpha = @label_opacity
  draw_tag(pen, @label, @label_center())
}

fn draw_ring(pen: Pen, at: Vector, seconds: F64) {
  pen.begin_path()
  pen.arc(at.x, at.y, 13.0 + (seconds * 4.0).sin() * 2.0, 0, tau)
  stroke(pen, night, 7.0)
  stroke(pen, "white", 3.0)
}

fn draw_tag(pen: Pen, text: Str, center: Vector) {
  width = pen.measure_text(text).width + 20.0
  pen.begin_path()
  pen.round_rect(center.x - width / 2.0, center.y - 13.0, width, 26, 13)
  stroke(pen, night, 4.0)
  fill(pen, "white")
  pen.fill_style = night
  pen.text_align = :center
  pen.fill_text(text, center.x, center.y + 1.0)
}
