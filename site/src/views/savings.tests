import test_tabs { css, open_blank_tab, open_tab }
import ../model
import ../page_helpers { headings, in_problem, row }
import ../rules/history { Commit }

with test_tabs

// Replays a commit without the search tests' unreliable failures, and adds up the runs left over.
fn saved_on(commit: Commit, entries: [model.Entry]) -> Int {
  if commit.runs.size == 1 { return 0 }

  left = entries.filter(
    it => it.hash == commit.hash and not (it.test.area == "search" and it.cause == :unreliable)
  )
  for attempt in 0..commit.runs.size {
    if left.all(it => it.attempt != attempt) {
      return commit.runs[attempt + 1..].sum(run => run.waiting + run.running)
    }
  }

  0
}

// What the page says of some ticks, when the last chosen day is Dec 20.
fn saving(ticked: Str, saved: Str, percent: Str, recent: Str) -> Text {
  "Fixing {ticked} would have saved {saved}, or {percent} of those shown."
    + " Since Dec 14, the ongoing ones would have saved {recent}."
}

test "ticking the top problem shows what it would save, in words and on the chart" {
  entries = model.entries()
  saved = model.commits().sum(commit => saved_on(commit, entries))
  recent = model.commits().filter(it => it.day >= 105).sum(commit => saved_on(commit, entries))
  percent = 100.0 * F64(saved) / F64(model.cost(entries))

  tab = open_tab("/")
  tab.click("Fix problem 1")
  expect tab.texts(css(".savings p"))
    == [saving("1 problem", "{saved.with_commas()} min", "{percent.to_fixed(0)}%", "{recent} min")]
  expect tab.texts(css(".total strong")) == [model.cost_text(entries)]

  drawn = tab.bounding_boxes(css(".bar .saved")).sum(box => box.height)
  whole = tab.bounding_boxes(css(".bar i")).sum(box => box.height)
  expect (100.0 * drawn / whole - percent).abs() < 0.1
}

test "a tick stays with its problem through a filter, but not into a new history" {
  tab = open_tab("/")
  tab.click("Fix problem 1")
  tab.click(css(".tile.cause-breakage"))
  expect not tab.is_checked("Fix problem 1")
  tab.click("Clear filters")
  expect tab.is_checked("Fix problem 1") and tab.is_visible("Untick all")
  tab.click("New history")
  expect not tab.is_visible("Untick all")
}

test "a tick is still there after New history and Back, and after a reload" {
  tab = open_tab("/")
  tab.click("Fix problem 2")
  tab.click("New history")
  tab.back()
  expect tab.is_checked("Fix problem 2")
  tab.reload()
  expect tab.is_checked("Fix problem 2")
}

test "ticks can be taken back, one at a time or all at once" {
  tab = open_tab("/")
  for place in [1, 2, 1] { tab.click("Fix problem {place}") }
  expect tab.has_text(css(".savings"), "Fixing 1 problem ")
  tab.click("Untick all")
  expect not tab.is_checked("Fix problem 2")
}

test "only the savings on the chosen dates are counted" {
  entries = model.entries()
  saved = model.commits().filter(it => it.day <= 13).sum(commit => saved_on(commit, entries))
  tab = open_tab("/")
  tab.click("Fix problem 1")
  tab.type("Last day", "13")
  expect tab.texts(css(".savings strong")) == ["{saved.with_commas()} min"]
}

test "each history keeps its own ticks, whichever tab makes them" {
  set_time_limit(120s)
  (one, same) = (open_tab("/?order=cost"), open_tab("/?order=cost"))
  other = open_tab("/?history=14&order=cost")
  one.click("Fix problem 2")
  other.click("Fix problem 1")
  same.click("Fix problem 1")
  expect one.has_text(css(".savings"), "Fixing 2 problems ")

  // These two are the same suspect, ui/date_picker, in different histories.
  same.click("Fix problem 2")
  expect other.is_checked("Fix problem 1") and not one.is_checked("Fix problem 2")
  other.click("Untick all")
  expect one.is_checked("Fix problem 1") and not other.is_checked("Fix problem 1")
}

test "ticks still work when the browser can't save them" {
  tab = open_tab("/")
  tab.set_storage_full(true)
  for place in [1, 2] { tab.click("Fix problem {place}") }
  expect tab.has_text(css(".savings"), "Fixing 2 problems ")
}

test "a tick that was saved on a whole group's breakages is dropped, and the others stay" {
  tab = open_blank_tab()
  suspects = [`{"unreliable":"autocomplete"}`, `{"broken":"date_picker"}`, `{"machine":"birch"}`]
  ticks = suspects.map(suspect => "\{\"seed\":2,\"suspect\":{suspect}\}")
  tab.store(:local, "build-health-ticks", "[{ticks.join(",")}]")
  tab.visit("/?order=cost")
  tab.click(css(".more"))
  expect tab.has_text(css(".savings"), "Fixing 2 problems ")
  expect tab.texts(css(".problem:has(:checked) .title")) == ["3 search tests", "Machine birch"]

  for number in [13, 18] { tab.click("Fix problem {number}") }
  tab.reload()
  tab.click(css(".more"))
  expect tab.has_text(css(".savings"), "Fixing 4 problems ")
  expect tab.texts(css(".problem:has(:checked) .title"))
    == ["3 search tests", "Machine birch", "ui/date_picker on release", "ui/date_picker"]
}

test "a saved tick on isolated commits counts, though they're too rare to judge" {
  tab = open_blank_tab()
  tick = `{"seed":2,"suspect":{"broken":"drag_and_drop"},"knows_stretches":true}`
  tab.store(:local, "build-health-ticks", "[{tick}]")
  tab.visit("/?history=2")
  expect tab.texts(css(".savings :is(strong, .recent)"))
    == ["29 min", "None of them is still going on."]
  tab.click(css(".section-rare .fold"))
  expect tab.is_checked("Fix problem 18")
}

test "the ongoing problems' recent saving follows the whole saving, in either order" {
  tab = open_tab("/?history=2")
  expect tab.count(css(".savings .recent")) == 0
  for number in 1..=3 { tab.click("Fix problem {number}") }
  expect tab.texts(css(".savings :is(strong, .recent)"))
    == ["6,292 min", "Since Dec 14, the ongoing ones would have saved 341 min."]

  tab.click("Costliest first")
  expect tab.texts(css(".savings :is(strong, b)")) == ["6,292 min", "341 min"]
  expect tab.texts(css(".problem:has(:checked) .rank")) == ["1", "3"]
}

test "a tick stays when its problem goes quiet, but stops counting as ongoing" {
  set_time_limit(120s)
  tab = open_tab("/?history=2&days=0-25")
  ticked = css(".problem:has(:checked) :is(.rank, .title, .standing)")
  figures = css(".savings :is(strong, .recent)")
  tab.click("Fix problem 1")
  expect tab.texts(ticked)
    == ["1", "2 db and orders tests on main", "Broken as of Sep 25, 1,027 min since Sep 19"]
  expect tab.texts(figures)
    == ["1,061 min", "Since Sep 19, the ongoing ones would have saved 1,061 min."]

  tab.type("Last day", "26")
  tab.click(css(".section-quiet .fold"))
  expect tab.texts(ticked) == ["6", "2 db and orders tests on main", "Last failed Sep 25"]
  expect tab.texts(figures) == ["1,061 min", "None of them is still going on."]

  tab.click("Fix problem 1")
  expect tab.texts(ticked)[1] == "Machine birch"
  expect tab.texts(figures)
    == ["1,817 min", "Since Sep 20, the ongoing ones would have saved 567 min."]

  // Neither had failed by Sep 10.
  tab.type("Last day", "10")
  expect tab.texts(figures) == ["0 min", "None of them is still going on."]
}

test "a ticked problem is ongoing even when it isn't listed" {
  tab = open_tab("/")
  tab.click("Fix problem 1")
  tab.click(css(".tile.cause-bad_machine"))
  expect tab.is_visible("Nothing here is still going on.")
  expect tab.texts(css(".recent")) == ["Since Dec 14, the ongoing ones would have saved 0 min."]
}

test "ticks on problems that aren't listed still count, and Untick all takes them for good" {
  set_time_limit(120s)
  tab = open_tab("/?history=2")
  expect row(tab, 1, ".title") == ["3 search tests"]
  tab.click("Fix problem 1")
  expect tab.texts(css(".savings p")) == [saving("1 problem", "4,420 min", "28%", "181 min")]
  tab.click("Fix problem 2")
  expect tab.texts(css(".savings p")) == [saving("2 problems", "5,801 min", "36%", "321 min")]

  tab.click(in_problem(3, ".title"))
  expect tab.count(css(".problem")) == 1
  expect tab.texts(css(".savings p")) == [saving("2 problems", "60 min", "11%", "0 min")]

  tab.click("Untick all")
  tab.back()
  expect tab.count(css(".problem")) == 3 and tab.count(css(".problem :checked")) == 0
}

test "a one-off on a branch's latest commit counts toward the recent saving" {
  tab = open_tab("/?history=2787")
  expect headings(tab)[0] == "Still going on: 4 problems, 4,840 min"
  expect headings(tab).last() == "Too rare to judge: 12 problems, 75 min"
  expect row(tab, 4, ".title, .standing, .kind")
    == ["orders/export_csv", "Broken as of Dec 20, 20 min since Dec 14", "Real breakage"]
  expect row(tab, 4, ".reach")[0].starts_with("1 commit, ")

  tab.click("Fix problem 4")
  expect tab.texts(css(".savings :is(strong, .recent)"))
    == ["20 min", "Since Dec 14, the ongoing ones would have saved 20 min."]
}
