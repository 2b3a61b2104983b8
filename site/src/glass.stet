// Whatever is shown over a level has the class "glass", which style.css gives a dark back.
import browser
import ./picture/geometry { Rect }

// Takes the back off each piece that's over one of these places, and puts it back on the others.
pub fn clear_over(sights: [Rect]) {
  for glass in document.query_selector_all(".glass") {
    box = glass.get_bounding_client_rect()
    rect = Rect { left: box.left, top: box.top, right: box.right, bottom: box.bottom }
    _ = glass.toggle_attribute("data-see-through", force: sights.any(it => it.overlaps(rect)))
  }
}
