// Helpers for the page tests that ask where things are on the screen.
import test_tabs { BrowserTab, css }

// Scrolls the page until `top` pixels of it are above the window, or as far as it goes.
//
// The wheel only moves by a distance, so the first scroll goes to the top and the second measures
// from there. Each turns the wheel over something that's already in sight: the prompt sticks to
// the window's edge, and the masthead is at the top.
pub fn scroll_to(tab: BrowserTab, top: Int) {
  tab.scroll_by(css(".prompt"), 0.0, -2000.0)
  tab.scroll_by(css(".masthead"), 0.0, F64(top))
}

// Whether all of the target is between the top and the bottom of a window of this height.
pub fn is_in_window(tab: BrowserTab, target: Str, height: Int) -> Bool {
  box = tab.bounding_box(target)

  // The page scrolls by whole pixels.
  box.y.round() >= 0.0 and (box.y + box.height).round() <= F64(height)
}

// Whether all of the target is in the part of the open dialog that shows.
pub fn is_in_dialog(tab: BrowserTab, target: Str) -> Bool {
  (box, dialog) = (tab.bounding_box(target), tab.bounding_box(css("dialog")))
  dialog.y <= box.y and box.y + box.height <= dialog.y + dialog.height
}
