// Decides what stays still on a narrow screen, where the list of problems is above the builds.
//
// When the list changes height, the browser scrolls so that one thing stays where it was on the
// screen, and it can choose wrongly in either direction. The right one is whichever is in use.
import browser

// Call this before one of the list's own controls changes its height. The browser would hold the
// builds still, and push that control out of sight as it's pressed.
pub action hold_problems_still() {
  restart if running

  top = window.scroll_y
  await next_draw()
  window.scroll_to(window.scroll_x, top)
}

// Call this as a press begins in the builds. The browser holds the list still if that has the
// focus, and would push the builds from under a drag. A mouse takes the focus away by itself, but a
// dragging finger doesn't.
pub fn hold_builds_still() {
  if document.query_selector(".problems :focus")?.as<HTMLElement>() is some(focused) {
    focused.blur()
  }
}
