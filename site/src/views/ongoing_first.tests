import test_tabs { BrowserTab, css, open_tab }
import ../page_helpers { headings, row }

with test_tabs

// Whether Gone quiet, and Too rare to judge, have rows showing.
fn unfolded(tab: BrowserTab) -> (Bool, Bool) {
  (tab.count(css(".section-quiet .problem")) > 0, tab.count(css(".section-rare .problem")) > 0)
}

test "only what's still going on shows at first, and the numbers run through folded sections" {
  tab = open_tab("/?history=2")
  expect tab.is_visible("Fix these first as of Dec 20")
  expect headings(tab) == [
    "Still going on: 3 problems, 6,163 min",
    "Gone quiet: 14 problems, 9,818 min",
    "Too rare to judge: 16 problems, 80 min",
  ]
  expect tab.count(css(".problem")) == 3 and tab.count(css(".more")) == 0
  expect row(tab, 1) == ["3 search tests", "4,045 min", "Still failing, 181 min since Dec 14"]
  expect row(tab, 2)
    == ["3 auth and cart tests", "1,548 min", "Still failing, 140 min since Dec 14"]
  expect row(tab, 3) == ["2 db and orders tests", "570 min", "Still failing, 20 min since Dec 14"]

  tab.click("Too rare to judge: 16 problems, 80 min")
  expect tab.texts(css(".rank"))[3] == "18" and tab.count(css(".problem")) == 19
  expect row(tab, 20, ".title, strong, .standing, .kind")
    == ["email/receipt", "4 min", "Too rare to judge", "Unreliable test"]

  tab.click("Gone quiet: 14 problems, 9,818 min")
  expect tab.texts(css(".rank"))[3] == "4" and tab.count(css(".problem")) == 33
  expect row(tab, 4) == ["ui/date_picker", "2,371 min", "Last failed Nov 25"]
}

test "a stretch that's still going on outranks a costlier unreliable problem" {
  tab = open_tab("/?history=2&days=92-92&only=delta")
  expect row(tab, 1, ".title, .standing, .origin") == [
    "auth/reset_password on main",
    "Broken as of Dec 1, 16 min since Dec 1",
    "Broke at c354438, passed again at 78adddd",
  ]
  expect row(tab, 2) == ["3 search tests", "29 min", "Still failing, 29 min since Dec 1"]
  expect headings(tab) == ["Still going on: 2 problems, 45 min"]
}

test "a rare problem shows without a click when nothing is still going on" {
  tab = open_tab("/?history=2&days=0-2&only=row_locks")
  expect tab.is_visible("Nothing here is still going on.")
  expect row(tab, 1) == ["2 db and orders tests", "21 min", "Too rare to judge"]

  tab.type("Last day", "3")
  expect not tab.is_visible("Nothing here is still going on.")
  expect row(tab, 1, ".standing") == ["Still failing, 21 min since Aug 31"]
}

test "isolated commits that are still broken go by their recent minutes, and not first" {
  tab = open_tab("/?history=96")
  expect headings(tab) == [
    "Still going on: 4 problems, 6,420 min",
    "Gone quiet: 11 problems, 8,916 min",
    "Too rare to judge: 4 problems, 35 min",
  ]
  expect row(tab, 1)
    == ["3 checkout and email tests", "4,216 min", "Still failing, 286 min since Dec 14"]
  expect row(tab, 2, ".title, .standing")
    == ["2 shipping tests", "Still failing, 187 min since Dec 14"]
  expect row(tab, 3, ".title, strong, .standing, .origin") == [
    "3 checkout and email tests",
    "173 min",
    "Broken as of Dec 20, 52 min since Dec 14",
    "Isolated commits",
  ]
  expect row(tab, 3, ".reach") == ["6 commits, Sep 1 – Dec 18"]
  expect row(tab, 4, ".title, .standing")
    == ["3 search tests", "Still failing, 49 min since Dec 14"]
}

test "on an earlier day, a stretch still leads and the one-offs so far are too rare to judge" {
  tab = open_tab("/?history=2&days=0-25")
  expect row(tab, 1, ".title, .standing")
    == ["2 db and orders tests on main", "Broken as of Sep 25, 1,027 min since Sep 19"]
  expect headings(tab)[1..]
    == ["Gone quiet: 1 problem, 448 min", "Too rare to judge: 8 problems, 9 min"]
}

test "the keyboard opens and folds a section, and keeps its place" {
  tab = open_tab("/")
  fold = css(".section-quiet .fold")
  tab.press_in(fold, "enter")
  expect unfolded(tab) == (true, false) and tab.attribute(fold, "aria-expanded") == "true"
  tab.press("space")
  expect unfolded(tab) == (false, false) and tab.attribute(fold, "aria-expanded") == "false"
}

test "sections are as they were left after a filter or the order has taken them away" {
  set_time_limit(120s)
  tab = open_tab("/")
  tab.click(css(".section-rare .fold"))

  // Both machines are quiet, so that section has to show, and the other is empty.
  tab.click(css(".tile.cause-bad_machine"))
  expect unfolded(tab) == (true, false) and tab.count(css(".fold")) == 0
  tab.type("Last day", "0")
  expect tab.is_visible("Nothing failed here, so there's nothing to fix.")
  expect not tab.is_visible("Nothing here is still going on.")
  tab.click("Clear filters")
  expect unfolded(tab) == (false, true)

  for order in ["Costliest first", "Ongoing first"] { tab.click(order) }
  expect unfolded(tab) == (false, true)
}

test "an open section stays open through New history and Back, but not a reload" {
  set_time_limit(120s)
  tab = open_tab("/?history=2")
  tab.click(css(".section-quiet .fold"))
  expect tab.count(css(".problem")) == 17
  tab.click("New history")
  tab.back()
  expect tab.count(css(".problem")) == 17
  tab.reload()
  expect tab.count(css(".problem")) == 3
}

test "on a phone, no heading and nothing ongoing is off to the side" {
  tab = open_tab("/?history=2&days=0-25")
  tab.resize(360, 800)
  tab.click(css(".section-quiet .fold"))
  boxes = tab.bounding_boxes(css(".by-status h3, .section-ongoing :is(.problem, .standing)"))
  expect boxes.size > 10 and boxes.all(box => box.x >= 0.0 and box.x + box.width <= 360.0)
  expect not tab.overflows_horizontally(css("html"))
}
