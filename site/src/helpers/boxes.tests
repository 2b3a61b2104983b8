// Windows, and where the words and controls are in them.
import test_tabs { BrowserTab, css }
import ../picture/geometry { Rect }

pub fn window_of(width: Int, height: Int) -> Rect {
  Rect { left: 0.0, top: 0.0, right: F64(width), bottom: F64(height) }
}

// The least that's promised, some real screens, and the corners of each layout in hud.css.
pub const windows: List<(Int, Int)> = [
  (568, 320), (667, 330), (568, 400), (640, 360), (844, 390), (2_000, 320), (569, 568), (568, 568),
  (320, 568), (360, 568), (390, 740), (521, 568), (320, 1_400), (799, 600), (799, 1_100),
  (800, 599), (800, 600), (800, 1_400), (1_350, 600), (1_351, 600), (1_920, 950), (3_440, 1_300),
]

// All that's shown over a level.
pub const overlays = ":is(.plate, .hud button, .pad, .thumb, .save-notice)"

// Where each match is that shows.
pub fn rects(tab: BrowserTab, selector: Str) -> List<Rect> {
  if not tab.is_visible(css(selector)) { return [] }
  tab.bounding_boxes(css(selector)).map(box => {
    Rect { left: box.x, top: box.y, right: box.x + box.width, bottom: box.y + box.height }
  })
}
