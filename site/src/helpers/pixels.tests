// Reading the canvas.
import test_tabs { BrowserTab, TestColor, css, wait }
import ../picture/geometry { Vector }
import ../rules/arena { Block }
import ./opening { Device }

// The windows that the picture is checked in, and how many pixels wide a tile is in each.
pub table Display | width: Int | height: Int | pixel_ratio: F64 | tile: F64 {
  small           | 800        | 600         | 1.0              | 26.647
  large           | 1_920      | 1_080       | 1.0              | 55.385
  sideways_phone  | 844        | 390         | 3.0              | 23.0
}

pub fn Display.device(self) -> Device {
  Device { width: @width, height: @height, pixel_ratio: @pixel_ratio }
}

// The color that's so many tiles from the middle of the screen, where she stands as a level begins.
pub fn color(tab: BrowserTab, right: F64, down: F64, display: Display = :small) -> TestColor {
  (x, y) = (F64(display.width) / 2.0, F64(display.height) / 2.0)
  tab.color_at(css("canvas"), x + right * display.tile, y + down * display.tile)
}

// How many tiles the center of a block is from her, while she stands on the floor of `room`.
pub fn seen_from(room: Block, block: Block) -> Vector {
  Vector { x: F64(block.x - room.x) * 3.0, y: F64(block.y - room.y) * 3.0 - 1.14 }
}

pub fn brightness(color: TestColor) -> Int { color.r + color.g + color.b }

// This is the red of a bite, or of a warning's brackets.
pub fn is_bright_red(color: TestColor) -> Bool { color.r > 200 and color.g < 110 and color.b < 130 }

// This also takes in the darker wash with which a warning fills its block.
pub fn is_reddish(color: TestColor) -> Bool { color.r > color.g * 2 and color.r > 120 }

// This is the ghost, over a dark hole.
pub fn is_pale(color: TestColor) -> Bool { 110 < color.r < 215 and color.b > color.r + 15 }

// In the first level, the spot to her right is in her room until she has run across to its wall.
pub fn is_at_far_wall(tab: BrowserTab) -> Bool {
  canvas = tab.bounding_box(css("canvas"))
  tab.color_at(css("canvas"), canvas.width / 2.0 + 45.0, canvas.height / 2.0 - 8.0).r > 180
}

// How many strides to her right the ghost is resting, a second into a race of the first level in
// which she stands still. A stride is 0.2 seconds of running, which is 1.4 tiles.
pub fn ghost_strides(tab: BrowserTab) -> List<Int> {
  wait(1s)
  [1, 2, 3].filter(strides => is_pale(color(tab, F64(strides) * 1.4 - 0.06, 0.08)))
}
