import test_tabs { BrowserTab, css, open_tab }
import ../model

with test_tabs

// Reads one part of a bar against the chart's own scale, as a person would.
fn drawn_minutes(tab: BrowserTab, place: Int, part: Str) -> Int? {
  highest = try tab.texts(css(".scale span"))[0].replace(",", "").cut(' ').0.to_float()
  style = try tab.attribute(css(".bar:nth-child({place + 1}) .{part}"), "style")
  percent = try (try style.cut(':').1).cut('%').0.trim().to_float()
  (highest * percent / 100.0).round().to_int()
}

test "each day's bar is as tall as its minutes, by cause and by activity" {
  set_time_limit(120s)
  entries = model.entries().filter(it => it.branch == :main)
  tab = open_tab("/?days=7-111&only=main")
  expect tab.count(css(".bar")) == 105 and tab.is_visible("Minutes lost per day")

  for day in 7..112 by 3 {
    own = entries.filter(it => it.day == day)
    expect tab.attribute(css(".bar:nth-child({day - 6})"), "data-tip")
      == model.bar_tip(entries, day)
    for cause in Cause.all {
      expect drawn_minutes(tab, day - 7, "cause-{cause.name}")
        == model.cost(own.filter(it => it.cause == cause))
    }
  }

  tab.click("Wait / rerun")
  for day in 7..14 {
    own = entries.filter(it => it.day == day)
    expect drawn_minutes(tab, day - 7, "waiting") == own.sum(it => it.waiting)
    expect drawn_minutes(tab, day - 7, "rerunning") == own.sum(it => it.rerunning)
  }
}

test "a single day has a bar for each run" {
  runs = model.commits().filter(commit => commit.day == 8).flat_map(commit => commit.runs)
  tab = open_tab("/?days=8-8")
  expect tab.count(css(".bar")) == runs.size and tab.is_visible("Minutes lost per run")
  expect tab.texts(css(".chart .date-axis span")) == ["Sep 8"]

  hash = model.commits().filter(commit => commit.day == 8)[0].hash
  expect tab.name_of(css(".bar:first-child")).starts_with("Sep 8, run 1 of commit {hash}: ")
}

test "each date stands at the left edge of its own bar" {
  tab = open_tab("/?days=3-60")
  bars = tab.bounding_boxes(css(".bar"))
  labels = css(".chart .date-axis span")
  expect tab.texts(labels) == ["Sep 7", "Sep 21", "Oct 5", "Oct 19"]
  for index, box in tab.bounding_boxes(labels) {
    expect (box.x - bars[4 + 14 * index].x).abs() < 1.0
  }
}
