// Playing on a touch screen.
import test_tabs { BrowserTab, css }
import ../picture/geometry { Vector }
import ../rules/arena { Direction }

pub const pad = ".pad"

// This is toward the pad's rim, in pixels from its top left corner. With no arrow, it's the middle.
pub fn place_on_pad(arrow: Direction?) -> Vector {
  middle = Vector { x: 70.0, y: 70.0 }
  toward = arrow else return middle
  middle + Vector { x: F64(toward.dx), y: F64(toward.dy) } * 55.0
}

pub fn touch_pad(tab: BrowserTab, arrow: Direction?, finger: Int = 1) {
  Vector { x, y } = place_on_pad(arrow)
  tab.finger_down(css(pad), x, y, finger: finger)
}

// The finger ends a little beside where it would land, so that it moves even on the same arrow.
pub fn slide_on_pad(tab: BrowserTab, arrow: Direction, finger: Int = 1) {
  Vector { x, y } = place_on_pad(arrow)
  tab.finger_move(css(pad), x + 3.0, y, finger: finger)
}

pub fn count_lit_arrows(tab: BrowserTab) -> Int { tab.count(css(".held")) }
