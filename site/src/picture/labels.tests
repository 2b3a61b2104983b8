// Reads a label's words back from the canvas. It knows the few characters that a size in meters
// has, by their rough shapes, so that any plain bold font will do.
import test_tabs { BrowserTab, css }
import ../helpers/pixels { brightness }
import ./geometry { Vector }

// From 0 to 9, side by side.
const digits = """
  .###. .##.. .###. ####. ...#. ##### .###. ##### .###. .###.
  ##.## ###.. #..## ...## ..##. ##... ##... ...## ##.## ##.##
  ##.## .##.. ...## ...## .#.#. ####. ####. ..##. ##.## ##.##
  ##.## .##.. ..##. .###. #..#. ...## ##.## ..##. .###. ##.##
  ##.## .##.. .##.. ...## ##### ...## ##.## .##.. ##.## .####
  ##.## .##.. ##... ...## ...#. #..## ##.## .##.. ##.## ...##
  .###. ##### ##### ####. ...#. ####. .###. .#... .###. .###.
  """

// Whether each pixel has ink, in columns from the left.
type Ink = List<List<Bool>>

// The tab needs a pixel ratio of 2. The tag is white, and its top edge is clear of its words.
pub fn read_label(tab: BrowserTab, center: Vector) -> Text {
  var half = 0
  while not is_dark(tab, center, half, -20) { half += 1 }
  columns = List.filled_by(half * 2 - 12, x => {
    List.filled_by(32, y => is_dark(tab, center, x + 6 - half, y - 16))
  })

  var words = "", glyph: Ink = [], gap = 0
  for column in columns {
    if column.has(true) {
      if gap >= 8 and not words.is_empty() { words.add(" ") }
      glyph.push(column)
      gap = 0
    } else {
      if not glyph.is_empty() { words.add(character(glyph)) }
      glyph.clear()
      gap += 1
    }
  }

  words
}

fn is_dark(tab: BrowserTab, center: Vector, right: Int, down: Int) -> Bool {
  brightness(tab.color_at(css("canvas"), center.x + F64(right) / 2.0, center.y + F64(down) / 2.0))
    < 380
}

fn character(glyph: Ink) -> Text {
  rows = List.filled_by(32, y => y).filter(y => glyph.any(column => column[y]))
  if rows.size < 10 { return "." }
  if rows.size < 20 {
    return if glyph.size > rows.size { "m" } else { "c" }
  }

  cropped: Ink = glyph.map(column => rows.map(y => column[y]))
  best = List.filled_by(10, digit => digit).min_by(digit => mismatches(cropped, digit))
  "{best else panic("there are ten digits")}"
}

fn mismatches(glyph: Ink, digit: Int) -> Int {
  shapes = digits.lines()
  var count = 0
  for x, column in glyph {
    for y, has_ink in column {
      cell = shapes[(y * 14 + 7) / (column.size * 2)][digit * 6 + (x * 10 + 5) / (glyph.size * 2)]
      if has_ink != (cell == '#') { count += 1 }
    }
  }

  count
}
