import test_tabs { css, open_tab }
import ../model
import ../page_helpers { middle, open_with_touch }

with test_tabs

test "on a phone, the builds stay put during a drag, while the list above them grows and shrinks" {
  set_time_limit(120s)
  brush = css(".timeline .brush")
  tab = open_with_touch("/?history=2", width: 360)
  if each(false, true) { tab.tap("Fix problem 1") }
  tab.finger_down(brush, 1.0, 10.0)
  for day in [105, 92, 93, 25, 26, 3] {
    top = tab.bounding_box(css(".builds")).y
    tab.finger_move(brush, middle(tab, brush, day).0, 10.0)
    expect tab.texts(css(".as-of")) == ["as of {model.date(day)}"]

    // The page scrolls by whole pixels, and the rows' heights aren't whole.
    expect (tab.bounding_box(css(".builds")).y - top).abs() < 1.0
  }
}

test "on a phone, the switch and a section's heading stay put when they're pressed" {
  tab = open_tab("/?history=2&order=cost")
  tab.resize(360, 800)
  for control in [css(".order button:first-child"), css(".section-quiet .fold")] {
    tab.scroll_by(css("html"), 0.0, 300.0)
    top = tab.bounding_box(control).y
    tab.click(control)
    expect (tab.bounding_box(control).y - top).abs() < 1.0
  }
}

test "on a phone, Show all problems leaves the top of the list in sight" {
  tab = open_tab("/?history=2&only=unreliable.facets")
  tab.resize(360, 800)
  tab.scroll_by(css("html"), 0.0, 300.0)
  tab.click("Show all problems")
  expect tab.bounding_box(css(".as-of")).y > 0.0
}
