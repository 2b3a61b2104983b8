// Where the words and buttons go, over a level.
import test_tabs { BoundingBox, BrowserTab, css, wait }
import ./helpers { playing_in }
import ./picture/geometry { Rect, Vector, square_around }

with test_tabs

const overlays = ".plate, .hud button, .pad, .thumb"

fn rect_of(box: BoundingBox) -> Rect {
  Rect { left: box.x, top: box.y, right: box.x + box.width, bottom: box.y + box.height }
}

fn rects(tab: BrowserTab, selector: Str) -> List<Rect> {
  if tab.is_visible(css(selector)) { tab.bounding_boxes(css(selector)).map(rect_of) } else { [] }
}

fn expect_all_whole(tab: BrowserTab, width: Int, height: Int) {
  shown = rects(tab, overlays)
  cut_off = shown.filter(
    it => it.left < 0.0 or it.top < 0.0 or it.right > F64(width) or it.bottom > F64(height)
  )
  overlapping = shown.filter(it => shown.count(other => other.overlaps(it)) > 1)
  expect (width, height, cut_off, overlapping) == (width, height, [], [])
  expect not tab.overflows_horizontally(css(".plate"))
}

test "on a small phone, all of the second level's words can be read whole" {
  set_time_limit(120s)
  (width, height) = each((568, 320), (667, 330), (320, 568))
  tab = playing_in(width, height, 1)
  wait(1s)
  expect tab.texts(css(".place > *")) == ["Something Is Following", "Level 2 of 9 · 54 cm tall"]
  expect tab.is_visible("Round 5 takes every square marked ✕")
  expect tab.is_visible("The drill is after you now. Dash down, and stay out of red squares.")
  expect rects(tab, overlays).size == 9
  expect_all_whole(tab, width, height)
}

// The drop itself is just off the screen, and this is the badge that points to it.
test "on a sideways phone, nothing covers the dewdrop that the second level's advice is about" {
  set_time_limit(120s)
  tab = playing_in(568, 320, 1)
  drop = Vector { x: 284.0, y: 248.0 }
  for pause in [1s, 3s] {
    wait(pause)
    color = tab.color_at(css("canvas"), drop.x + 2.0, drop.y)
    expect color.b > 200 and color.r < 120
    expect tab.is_visible(css(".advice p"))
    expect rects(tab, overlays).filter(it => it.overlaps(square_around(drop, 40.0))) == []
  }
}
