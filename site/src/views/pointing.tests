// What a finger, a mouse and the keys get from the grid and the chart, in that order.
import random
import test_tabs { BoundingBox, BrowserTab, css, open_tab, wait }
import ../model
import ../page_helpers {
  cells, click_here, middle, open_on_laptop, open_with_touch, point_at_column, tooltips,
}

with test_tabs

fn tap_cell(tab: BrowserTab, label: Str, place: Int) {
  (x, y) = middle(tab, cells(label), place, count: tab.count(css(".bar")))
  tab.finger_down(cells(label), x, y)
  tab.finger_up()
}

// The title and first sentence of the evidence, if that's open. It's left closed.
fn take_evidence(tab: BrowserTab) -> List<Text> {
  said = tab.texts(css("dialog hgroup > *")).map(text => Text(text.cut('.').0))
  if not said.is_empty() { tab.click("Close") }
  said
}

test "a tap beside the last one opens its own cell, on a phone and on a tablet" {
  set_time_limit(120s)
  (width, height) = each((390, 800), (820, 1180))
  tab = open_with_touch("/?history=2&days=0-27", width: width, height: height)
  address = tab.address()
  tap_cell(tab, "db/migrations", 22)
  expect take_evidence(tab) == ["db/migrations, Sep 22", "5 min lost on 1 commit"]
  tap_cell(tab, "db/migrations", 23)
  expect take_evidence(tab) == ["db/migrations, Sep 23", "159 min lost on 8 commits"]
  expect tab.address() == address
}

test "taps open cells that are far narrower than a finger, even at the start of a row" {
  set_time_limit(120s)
  tab = open_with_touch("/?history=2", width: 390, height: 800)
  tap_cell(tab, "chore/upgrades", 1)
  expect take_evidence(tab) == ["chore/upgrades, Sep 1", "24 min lost on 1 commit"]
  tap_cell(tab, "db/migrations", 22)
  expect take_evidence(tab) == ["db/migrations, Sep 22", "5 min lost on 1 commit"]
  tap_cell(tab, "db/migrations", 24)
  expect take_evidence(tab) == ["db/migrations, Sep 24", "179 min lost on 10 commits"]
}

// The evidence and the address that a press led to. The board is left as it was.
fn take_outcome(tab: BrowserTab, start: Str) -> (List<Text>, Text) {
  outcome = (take_evidence(tab), tab.address())
  if outcome.1 != start { tab.back() }

  // Sooner than this, the page would take a press nearby for half of a double click.
  wait(1s)
  outcome
}

// Points in a box, which come in clusters of four that a fingertip would cover.
fn clusters(box: BoundingBox, count: Int, seed: Int) -> List<(F64, F64)> {
  var rng = random.new(seed), points = List<(F64, F64)>()
  for _ in 0..count {
    (x, y) = (rng.float() * (box.width - 24.0), rng.float() * (box.height - 24.0))
    for _ in 0..4 {
      points.push((x + 24.0 * rng.float(), y + 24.0 * rng.float()))
    }
  }

  points
}

test "a tap anywhere among the rows does what a click there does, whatever was tapped before" {
  set_time_limit(120s)
  (days, width) = each(("21-25", 390), ("14-27", 820), ("24-24", 390), ("0-111", 820))
  tab = open_with_touch(
    "/?history=2&days={days}&only=autocomplete.facets.reindex",
    width: width,
    height: 1400,
  )
  start = tab.address()
  rows = css(".run-grid .group")
  points = clusters(tab.bounding_box(rows), 6, width)

  tapped = points.map(((x, y)) => {
    tab.finger_down(rows, x, y)
    tab.finger_up()
    take_outcome(tab, start)
  })

  for index, (x, y) in points {
    tab.point_at(rows, x, y)
    click_here(tab)
    expect tapped[index] == take_outcome(tab, start)
  }

  expect tapped.any(it => not it.0.is_empty()) and tapped.any(it => it.1 != start)
}

test "a tap at the edge of the screen isn't lost to the row beyond it" {
  set_time_limit(120s)
  name = css(".strip .name", text: "search/facets")
  tab = open_with_touch("/?history=2", width: 390, height: 800)
  box = tab.bounding_box(name)
  tab.resize(390, (box.y + box.height).floor().to_int_clamped(0, 9999))
  tab.finger_down(name, 100.0, box.height - each(1.0, 1.5, 2.0))
  tab.finger_up()
  expect tab.texts(css(".chosen .name")) == ["search/facets"]
}

test "a tap leaves no target or tooltip behind, and the arrows go on from its cell" {
  set_time_limit(120s)
  cursor = css("#cursor-migrations")
  tab = open_with_touch("/?history=2&days=0-27", width: 390, height: 800)
  tap_cell(tab, "db/migrations", 22)
  expect take_evidence(tab).first() == "db/migrations, Sep 22"
  expect tab.count(css(".mouse-target")) == 0 and tooltips(tab).is_empty()
  expect tab.is_focused(cursor)
  tab.press("right")
  expect tab.name_of(cursor).starts_with("db/migrations, Sep 23:")

  point_at_column(tab, cells("db/migrations"), 3)
  expect tab.count(css(".mouse-target")) == 1
}

test "a finger that scrolls from a cell opens nothing" {
  set_time_limit(120s)
  tab = open_with_touch("/?history=2", width: 390, height: 800)
  address = tab.address()
  migrations = cells("db/migrations")
  (x, y) = middle(tab, migrations, 24)
  tab.finger_down(migrations, x, y)
  tab.finger_move(migrations, x, y - 100.0)
  tab.finger_up()
  expect take_evidence(tab).is_empty() and tab.address() == address
}

test "a tap on a link in the grid counts once, so one Back undoes it" {
  set_time_limit(120s)
  lost = css(".total strong")
  tab = open_with_touch("/?history=2&only=atlas", width: 390, height: 800)
  expect tab.texts(lost) == ["3,032 min"]
  tab.tap("Show all machines")
  expect tab.texts(lost) == ["16,061 min"]
  tab.back()
  expect tab.texts(lost) == ["3,032 min"]
}

test "pointing at a cell describes it, even after the grid has shrunk" {
  labels = cells("shipping/labels")
  tab = open_tab("/?only=labels")
  width = tab.bounding_box(labels).width
  tab.point_at(labels, width - 3.0, 5.0)
  tab.point_at(labels, width - 2.0, 6.0)
  expect tooltips(tab) == ["shipping/labels, Dec 20: passed"]

  tab.type("Last day", "9")
  expect tab.is_visible("shipping/labels, Sep 9: passed")
}

test "the mouse reaches a cell that's under a tooltip" {
  tab = open_on_laptop("/?history=2")
  point_at_column(tab, cells("search/autocomplete"), 24)
  expect tooltips(tab)[0].starts_with("search/autocomplete, Sep 24: ")
  point_at_column(tab, cells("search/reindex"), 24)
  expect tooltips(tab)
    == ["search/reindex, Sep 24: failed 7 of 49 runs (unreliable test, bad machine)"]

  click_here(tab)
  expect take_evidence(tab) == ["search/reindex, Sep 24", "15 min lost on 5 commits"]
}

test "wherever the mouse goes from a tooltip, it gets the cell or bar at that point" {
  set_time_limit(120s)
  entries = model.entries()
  tests = model.groups(entries).flat_map(group => group)[..5]
  var rng = random.new(each(0..2))
  tab = open_on_laptop("/?history=2")
  bars = css(".bars")
  day_width = tab.bounding_box(bars).width / 112.0

  // These days and rows are so close that each tooltip covers many of the others.
  for _ in 0..25 {
    day = 18 + rng.below(10)
    x = day_width * (F64(day) + 0.05 + 0.9 * rng.float())
    test = tests.get(rng.below(tests.size + 1)) else {
      tab.point_at(bars, middle(tab, bars, day).0, 130.0)
      expect tooltips(tab) == [model.bar_tip(entries, day)]
      continue
    }

    tab.point_at(cells(test.label()), x, 1.0 + 12.0 * rng.float())
    expect tooltips(tab) == [model.cell_tip(entries, test, day)]
  }
}

// A tooltip may go away, but if it stays it has to be right.
fn is_gone_or_says(tab: BrowserTab, right: Str) -> Bool { tooltips(tab).all(tip => tip == right) }

test "after Back, a bar's tooltip doesn't keep its old minutes" {
  tab = open_on_laptop("/?history=2")
  tab.click(css(".tile.cause-breakage"))
  tab.hover(css(".bar:nth-child(25)"))
  expect tooltips(tab) == ["Sep 24: 361 min lost"]
  tab.back()
  expect is_gone_or_says(tab, "Sep 24: 524 min lost")
}

test "after Back, a cell's tooltip doesn't keep its old count" {
  tab = open_on_laptop("/?history=2")
  tab.click(css(".tile.cause-breakage"))
  point_at_column(tab, cells("search/autocomplete"), 21)
  expect tooltips(tab) == ["search/autocomplete, Sep 21: failed 1 of 44 runs (real breakage)"]
  tab.back()
  expect tooltips(tab).all(tip => tip.contains("autocomplete, Sep 21: failed 8 of 44 runs"))
}

type Change = class | branch | dates | history

// Opens the whole first history, and takes one step away from it.
fn open_after(change: Change) -> BrowserTab {
  tab = open_on_laptop("/?history=2")
  match change {
    :class => tab.click(css(".tile.cause-breakage"))
    :branch => tab.click(css(".strip .name", text: "main"))
    :dates => tab.type("Last day", "55")
    :history => tab.click("New history")
  }

  tab.scroll_by(css("html"), 0.0, -2000.0)
  tab
}

test "however the board changes under the mouse, a tooltip is of the board as it now is" {
  set_time_limit(120s)
  entries = model.entries()
  (target, right) = each(
    (css(".bars"), model.bar_tip(entries, 24)),
    (
      css(".grid-part:first-child > div:first-of-type .strip:first-child .cells"),
      model.cell_tip(entries, :autocomplete, 24),
    ),
  )

  tab = open_after(each(Change.all))
  day_width = tab.bounding_box(target).width / 112.0
  tab.point_at(target, 24.4 * day_width, 7.0)
  expect tooltips(tab).size == 1 and tooltips(tab) != [right]
  tab.back()
  expect is_gone_or_says(tab, right)
  tab.point_at(target, 24.6 * day_width, 7.0)
  expect is_gone_or_says(tab, right)

  for day in [30, 24] { point_at_column(tab, target, day) }
  expect tooltips(tab) == [right]
}

test "a mouse that hasn't moved since the dates changed opens the cell that's now under it" {
  tab = open_after(:dates)

  // This is where Sep 24 will be, once all the dates are showing again.
  point_at_column(tab, cells("search/autocomplete"), 24)
  tab.back()
  click_here(tab)
  expect take_evidence(tab).first() == "search/autocomplete, Sep 24"
}

test "the arrow keys go from failure to failure, and describe each" {
  entries = model.entries().filter(it => it.test == :facets and 0 < it.day < 28)
  cursor = css("#cursor-facets")
  tab = open_tab("/")
  tab.focus(cursor)
  for day in Set.of(entries.map(it => it.day)) {
    tab.press("right")
    expect tab.name_of(cursor) == model.cell_tip(entries, :facets, day)
  }
}

test "each press of an arrow brings the new cell's tooltip" {
  entries = model.entries()
  tab = open_on_laptop("/?history=2")
  tab.focus(css("#cursor-migrations"))
  for day in [21, 22] {
    tab.press("right")
    expect tooltips(tab) == [model.cell_tip(entries, :migrations, day)]
  }
}

test "an arrow with Ctrl is left to the browser, and doesn't move the cursor" {
  cursor = css("#cursor-migrations")
  tab = open_tab("/?history=2")
  tab.focus(cursor)
  for (key, date) in [("right", "Sep 21"), ("ctrl+right", "Sep 21"), ("right", "Sep 22")] {
    tab.press(key)
    expect tab.name_of(cursor).starts_with("db/migrations, {date}:")
  }
}

test "the arrow keys still work after the mouse is nudged" {
  cursor = css("#cursor-upload")
  tab = open_tab("/?only=upload")
  tab.focus(cursor)
  point_at_column(tab, cells("media/upload"), 10)
  tab.press("right")
  expect tab.name_of(cursor).starts_with("media/upload, Sep 21: failed")
}

test "the cursor keeps the focus and its place through any mix of mouse and keys" {
  set_time_limit(120s)
  failing = model.entries().filter(it => it.test == :upload).map(it => it.day)
  cursor = css("#cursor-upload")
  var rng = random.new(each(0..3)), day = 0
  tab = open_tab("/?only=upload")
  tab.focus(cursor)
  for _ in 0..20 {
    match rng.below(4) {
      0 => {
        tab.press("left")
        day = failing.filter(it => it < day).max() else day
      }
      1 => {
        tab.press("right")
        day = failing.filter(it => it > day).min() else day
      }
      2 => {
        day = rng.below(112)
        point_at_column(tab, cells("media/upload"), day)
      }
      else => point_at_column(tab, cells("atlas"), rng.below(112))
    }

    expect tab.is_focused(cursor)
    expect tab.name_of(cursor).starts_with("media/upload, {model.date(day)}:")
  }
}

test "the keyboard can find out which commit a green run was for" {
  hash = model.commits().filter(commit => commit.day == 8)[1].hash
  cursor = css("#cursor-upload")
  tab = open_tab("/?days=8-8")
  tab.press_in(cursor, "shift+right")
  expect tab.name_of(cursor) == "media/upload, Sep 8, run 1 of commit {hash}: passed"
}

test "Shift and the arrows reach every column, and stop at the ends" {
  set_time_limit(120s)
  tab = open_tab(each("/?days=8-8", "/?days=3-12"))
  cursor = css(each("#cursor-upload", "#cursor-atlas"))
  last = tab.count(css(".bar")) - 1
  tab.focus(cursor)
  var place = 0
  for step in List.filled(last + 2, 1) + List.filled(last + 2, -1) {
    tab.press(if step > 0 { "shift+right" } else { "shift+left" })
    place = (place + step).clamp(0, last)
    bar = tab.name_of(css(".bar:nth-child({place + 1})"))
    expect tab.name_of(cursor).contains(", {bar.cut(':').0}:")
  }
}

test "however the board changes under the keyboard's cursor, it keeps the focus and no old tooltip" {
  set_time_limit(120s)
  cursor = css("#cursor-atlas")
  tab = open_after(each(Change.all))
  tab.press_in(cursor, "right")
  expect tooltips(tab) == [tab.name_of(cursor)]
  tab.back()
  expect is_gone_or_says(tab, tab.name_of(cursor)) and tab.is_focused(cursor)
}
