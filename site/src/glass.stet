// Whatever is shown over a level has the class "glass", which style.css gives a dark back.
import browser
import ./picture/geometry { Rect }
import ./picture/sights { Sight }

// Takes the back off each piece that's over a near sight, and off advice that's over any. The other
// pieces get theirs again.
pub fn clear_over(in_view: [Sight]) {
  for glass in document.query_selector_all(".glass") {
    box = glass.get_bounding_client_rect()
    rect = Rect { left: box.left, top: box.top, right: box.right, bottom: box.bottom }
    is_advice = glass.matches(".advice *")
    is_in_the_way = in_view.any(it => (it.is_near or is_advice) and it.rect.overlaps(rect))
    _ = glass.toggle_attribute("data-see-through", force: is_in_the_way)
  }
}
