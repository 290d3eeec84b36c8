// The clock's bar stays at the top of the window, where it can hide what has been scrolled to.
import browser

const gap = 8.0

// Scrolls back, if the bar covers the element. The bar's height depends on how its controls wrap
// and on whether they're for a finger, so it has to be measured.
pub fn clear_the_bar(id: Str) {
  await next_draw()
  element = document.get_element_by_id(id) else return
  bar = document.element("header.top-bar").get_bounding_client_rect()
  hidden = bar.bottom + gap - element.get_bounding_client_rect().top
  if hidden > 0.0 { window.scroll_by(top: -hidden) }
}
