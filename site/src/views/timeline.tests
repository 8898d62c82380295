import test_tabs { BrowserTab, css, open_tab }
import ../model
import ../page_helpers { middle, open_with_touch, point_at_column }

with test_tabs

const timeline = ".timeline .brush"
const chart = ".chart .brush"

fn start_drag(tab: BrowserTab, brush: Str, from: Int, to: Int, count: Int = 112) {
  point_at_column(tab, css(brush), from, count: count)
  tab.pointer_down()
  point_at_column(tab, css(brush), to, count: count)
}

// What a screen reader gives as the two sliders' values.
fn spoken_days(tab: BrowserTab) -> List<Text?> {
  ["First day", "Last day"].map(thumb => tab.attribute(thumb, "aria-valuetext"))
}

fn shows_days(tab: BrowserTab, first: Int, last: Int) -> Bool {
  dates = if first == last { model.date(first) } else { "{model.date(first)} – {model.date(last)}" }
  lost = model.cost_text(model.entries().filter(it => first <= it.day <= last))
  tab.texts(css(".total strong, .timeline h2")) == [lost, dates]
    and spoken_days(tab) == [model.date(first), model.date(last)]
}

test "the board follows a drag in either direction, and Back undoes all of it" {
  set_time_limit(120s)
  tab = open_tab("/")
  start_drag(tab, timeline, 30, 40)
  expect shows_days(tab, 30, 40)
  point_at_column(tab, css(timeline), 10)
  tab.pointer_up()
  point_at_column(tab, css(timeline), 90)
  expect shows_days(tab, 10, 30)
  expect tab.count(css(".bar")) == 21 and tab.count(css(".days .outside")) == 91
  expect tab.value("First day") == "10" and tab.value("Last day") == "30"

  tab.back()
  expect shows_days(tab, 0, 111)
}

test "dragging the chosen dates slides them, as far as the end of the history" {
  set_time_limit(120s)
  tab = open_tab("/?days=10-30")
  start_drag(tab, timeline, 12, 110)
  tab.pointer_up()
  expect shows_days(tab, 91, 111)
  tab.click("Show all dates")
  expect shows_days(tab, 0, 111)
}

test "Escape abandons a drag" {
  set_time_limit(120s)
  tab = open_tab("/?days=10-30")
  start_drag(tab, each(timeline, chart), 50, 60)
  tab.press("escape")
  tab.pointer_up()
  expect shows_days(tab, 10, 30)
}

test "a touch that the browser takes over chooses nothing" {
  set_time_limit(120s)
  tab = open_with_touch("/")
  tab.finger_down(css(timeline), 50.0, 10.0)
  tab.finger_move(css(timeline), 200.0, 10.0)
  expect not shows_days(tab, 0, 111)
  tab.cancel_touch()
  expect shows_days(tab, 0, 111)
}

test "a drag on the chart zooms in, and a click opens one day" {
  set_time_limit(120s)
  tab = open_tab("/?days=10-29")
  start_drag(tab, chart, 4, 13, count: 20)
  tab.pointer_up()
  expect shows_days(tab, 14, 23)
  start_drag(tab, chart, 2, 2, count: 10)
  tab.pointer_up()
  expect shows_days(tab, 16, 16)
}

test "the keyboard can move either end" {
  tab = open_tab("/?days=10-30")
  tab.press_in("First day", "right")
  tab.press_in("Last day", "left")
  expect shows_days(tab, 11, 29)
}

test "one Back undoes several presses on a slider, and leaves the filter before them" {
  set_time_limit(120s)
  figures = css(".total strong, .timeline h2")
  tab = open_tab("/?history=2")
  tab.click(css(".strip .name", text: "main"))
  for _ in 0..3 { tab.press_in("Last day", "left") }
  expect tab.texts(figures) == ["6,175 min", "Aug 31 – Dec 17"]

  tab.back()
  expect tab.texts(figures) == ["6,225 min", "Aug 31 – Dec 20"]
  expect tab.texts(css(".chosen .name")) == ["main"]
}

test "the timeline draws every day of what's chosen, whatever the dates" {
  entries = model.entries().filter(it => it.machine == :birch)
  lost = List.filled_by(112, day => F64(model.cost(entries.filter(it => it.day == day))))
  tab = open_tab("/?days=10-30&only=birch")
  heights = tab.bounding_boxes(css(".days i")).map(box => box.height)
  minutes_per_pixel = lost.sum() / heights.sum()
  for day in 0..112 {
    expect (heights[day] - lost[day] / minutes_per_pixel).abs() < 0.1
  }
}

test "going Back in the middle of a drag on the chart abandons it" {
  tab = open_tab("/?days=10-29")
  tab.click("Show all dates")
  start_drag(tab, chart, 100, 90)
  tab.back()
  tab.pointer_up()
  expect shows_days(tab, 10, 29)
}

test "Back abandons a drag even if it leaves as many columns as before" {
  tab = open_tab("/?days=10-29")
  start_drag(tab, timeline, 12, 52)
  tab.pointer_up()
  start_drag(tab, chart, 2, 8, count: 20)
  tab.back()
  tab.pointer_up()
  expect shows_days(tab, 10, 29)
}

test "a second finger doesn't take over a drag" {
  set_time_limit(120s)
  tab = open_with_touch("/")
  tab.finger_down(css(timeline), 50.0, 10.0)
  tab.finger_move(css(timeline), 200.0, 10.0)
  dragged = tab.texts(css(".timeline h2"))
  tab.finger_down(css(timeline), 400.0, 10.0, finger: 2)
  tab.finger_up(finger: 2)
  tab.finger_up()
  expect tab.texts(css(".timeline h2")) == dragged
}

type Interruption = back | brief_touch | lasting_touch

test "an interrupted drag chooses its own dates, or none if the board has changed" {
  set_time_limit(120s)
  brush = css(each(timeline, chart))
  interruption = each(Interruption.back, Interruption.brief_touch, Interruption.lasting_touch)
  tab = open_with_touch("/")
  earlier_click = css(each(".masthead .primary", ".tile.cause-breakage"))
  if interruption == :back { tab.click(earlier_click) }

  tab.finger_down(brush, middle(tab, brush, 10).0, 10.0)
  tab.finger_move(brush, middle(tab, brush, 40).0, 10.0)
  if interruption == :back {
    tab.back()
  } else {
    tab.finger_down(brush, middle(tab, brush, 80).0, 10.0, finger: 2)
  }

  if interruption == :brief_touch { tab.finger_up(finger: 2) }
  tab.finger_up()
  if interruption == :lasting_touch { tab.finger_up(finger: 2) }
  expect if interruption == :back { shows_days(tab, 0, 111) } else { shows_days(tab, 10, 40) }
}

test "the window covers just the chosen days" {
  tab = open_tab("/?days=10-30")
  days = tab.bounding_boxes(css(".days i"))
  frame = tab.bounding_box(css(".window"))
  expect (frame.x - days[10].x).abs() < 1.0 and (frame.x + frame.width - days[31].x).abs() < 1.0
}

test "a screen reader says the sliders' dates" {
  expect spoken_days(open_tab("/?history=2&days=23-24")) == ["Sep 23", "Sep 24"]
}
