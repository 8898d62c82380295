import random
import test_tabs { BrowserTab, css, open_tab }
import ../model
import ../page_helpers { cells, click_here, point_at_column, tooltips }
import ../rules/cause { Cause }
import ../rules/project { Branch, Machine }

with test_tabs

const facets = "[aria-label='search/facets runs']"

fn has_mark(tab: BrowserTab, path: Str, place: Int) -> Bool {
  target = css("{facets} {path}")
  tab.count(target) == 1 and (tab.attribute(target, "d") else "").contains("M{place}.")
}

test "a day is green, or has the color of each cause that the test failed for" {
  entries = model.entries().filter(it => it.test == :facets)
  tab = open_tab("/?days=14-41")
  for day in 14..42 {
    own = entries.filter(it => it.day == day)
    expect has_mark(tab, ".pass", day - 14) == own.is_empty()
    for cause in Cause.all {
      is_drawn = [1, 2, 3].any(it => has_mark(tab, ".cause-{cause.name}.strength-{it}", day - 14))
      expect is_drawn == own.any(it => it.cause == cause)
    }
  }
}

test "the arrow keys go from failure to failure, and describe each" {
  entries = model.entries().filter(it => it.test == :facets and 0 < it.day < 28)
  cursor = css("{facets} .cursor")
  tab = open_tab("/")
  tab.focus(cursor)
  for day in Set.of(entries.map(it => it.day)) {
    tab.press("right")
    expect tab.name_of(cursor) == model.cell_tip(entries, :facets, day)
  }
}

test "pointing at a cell describes it, even after the grid has shrunk" {
  labels = cells("shipping/labels")
  tab = open_tab("/?only=labels")
  width = tab.bounding_box(labels).width
  tab.point_at(labels, width - 3.0, 5.0)
  tab.point_at(labels, width - 2.0, 6.0)
  expect tooltips(tab) == ["shipping/labels, Dec 20: passed"]

  tab.type("Last day", "9")
  expect tab.is_visible("shipping/labels, Sep 9: passed")
}

test "choosing a test doesn't make a machine's failed run a pass" {
  cursor = css("#cursor-atlas")
  tab = open_tab("/?days=8-8")
  tab.press_in(cursor, "right")
  expect tab.name_of(cursor) == "atlas, Sep 8, run 1 of commit 143613d: failed (unreliable test)"
  expect tab.texts(css(".legend .pass")) == ["Passed"]

  tab.click(css(".strip .name", text: "media/upload"))
  expect tab.name_of(cursor) == "atlas (chosen tests only), Sep 8, run 1 of commit 143613d: passed"
  expect tab.texts(css(".legend .pass")) == ["Chosen tests passed"]
}

test "with a class chosen, a cell counts that class's runs, or the others' if it has none" {
  (class, tip, evidence) = each(
    ("breakage", "failed 2 of 13 runs (real breakage)", "0 min lost on 2 commits."),
    ("unreliable", "failed 12 of 13 runs (another cause)", "247 min lost on 11 commits."),
  )

  tab = open_tab("/?history=2&only={class}")
  point_at_column(tab, cells("birch"), 21)
  expect tooltips(tab) == ["birch, Sep 21: {tip}"]
  click_here(tab)
  expect tab.texts(css("dialog hgroup p"))[0].starts_with(evidence)
}

test "under any filter, a plain pass means that nothing failed in the cell's runs" {
  set_time_limit(120s)
  only = each("", "breakage", "upload", "facets.login.unreliable", "rates.bad_machine")
  entries = model.entries()
  names = Machine.all.map(it => Text(it.name)) + Branch.all.map(it => Text(it.name))
  tab = open_tab("/?only={only}")
  for day in 1..100 by 11 {
    tab.type("First day", "{day}")
    for name in names {
      said = tab.name_of(css("#cursor-{name}"))
      if said.ends_with(": passed") and not said.contains("chosen tests only") {
        own = entries.filter(it => it.machine.name == name or it.branch.name == name)
        expect own.count(it => it.day == day) == 0
      }
    }
  }
}

test "an arrow with Ctrl is left to the browser, and doesn't move the cursor" {
  cursor = css("#cursor-migrations")
  tab = open_tab("/?history=2")
  tab.focus(cursor)
  for (key, date) in [("right", "Sep 21"), ("ctrl+right", "Sep 21"), ("right", "Sep 22")] {
    tab.press(key)
    expect tab.name_of(cursor).starts_with("db/migrations, {date}:")
  }
}

test "the arrow keys still work after the mouse is nudged" {
  cursor = css("#cursor-upload")
  tab = open_tab("/?only=upload")
  tab.focus(cursor)
  point_at_column(tab, cells("media/upload"), 10)
  tab.press("right")
  expect tab.name_of(cursor).starts_with("media/upload, Sep 21: failed")
}

test "the cursor keeps the focus and its place through any mix of mouse and keys" {
  set_time_limit(120s)
  failing = model.entries().filter(it => it.test == :upload).map(it => it.day)
  cursor = css("#cursor-upload")
  var rng = random.new(each(0..3)), day = 0
  tab = open_tab("/?only=upload")
  tab.focus(cursor)
  for _ in 0..20 {
    match rng.below(4) {
      0 => {
        tab.press("left")
        day = failing.filter(it => it < day).max() else day
      }
      1 => {
        tab.press("right")
        day = failing.filter(it => it > day).min() else day
      }
      2 => {
        day = rng.below(112)
        point_at_column(tab, cells("media/upload"), day)
      }
      else => point_at_column(tab, cells("atlas"), rng.below(112))
    }

    expect tab.is_focused(cursor)
    expect tab.name_of(cursor).starts_with("media/upload, {model.date(day)}:")
  }
}

test "the keyboard can find out which commit a green run was for" {
  hash = model.commits().filter(commit => commit.day == 8)[1].hash
  cursor = css("#cursor-upload")
  tab = open_tab("/?days=8-8")
  tab.press_in(cursor, "shift+right")
  expect tab.name_of(cursor) == "media/upload, Sep 8, run 1 of commit {hash}: passed"
}

test "Shift and the arrows reach every column, and stop at the ends" {
  set_time_limit(120s)
  tab = open_tab(each("/?days=8-8", "/?days=3-12"))
  cursor = css(each("#cursor-upload", "#cursor-atlas"))
  last = tab.count(css(".bar")) - 1
  tab.focus(cursor)
  var place = 0
  for step in List.filled(last + 2, 1) + List.filled(last + 2, -1) {
    tab.press(if step > 0 { "shift+right" } else { "shift+left" })
    place = (place + step).clamp(0, last)
    bar = tab.name_of(css(".bar:nth-child({place + 1})"))
    expect tab.name_of(cursor).contains(", {bar.cut(':').0}:")
  }
}
