import test_tabs { css, open_tab }
import ../page_helpers { headings, row }

with test_tabs

test "hidden failures count for a status but not for recent minutes" {
  tab = open_tab("/?history=2&only=birch")
  expect row(tab, 1) == ["3 auth and cart tests", "399 min", "Still failing, 82 min since Dec 14"]
  expect row(tab, 2) == ["3 search tests", "860 min", "Still failing, 37 min since Dec 14"]
  expect row(tab, 3, ".title, .standing")
    == ["2 db and orders tests", "Still failing, 0 min since Dec 14"]
  expect row(tab, 3, ".reach")[0].ends_with("Sep 1 – Dec 11")
}

test "moving the last day replays the past" {
  set_time_limit(120s)
  tab = open_tab("/?history=2")
  tab.click(css(".section-quiet .fold"))
  cases = [
    (92, 5, "ui/date_picker", "Still failing, 72 min since Nov 25"),
    (93, 6, "ui/date_picker", "Last failed Nov 25"),
    (30, 1, "Machine birch", "Still sick, 549 min since Sep 24"),
    (31, 5, "Machine birch", "Last failed Sep 30"),
  ]
  for (day, number, title, standing) in cases {
    tab.type("Last day", "{day}")
    expect row(tab, number, ".title, .standing") == [title, standing]
  }
}

test "a one-off is too rare to judge, but is still a real breakage with evidence and a Fix" {
  tab = open_tab("/?history=2")
  tab.click(css(".section-rare .fold"))
  expect row(tab, 18) == ["ui/drag_and_drop", "35 min", "Too rare to judge"]
  expect row(tab, 18, ".kind, .reach, .origin")
    == ["Real breakage", "1 commit, Oct 9", "Isolated commits"]
  expect row(tab, 19) == ["ui/date_picker", "21 min", "Too rare to judge"]

  tab.click("Fix problem 18")
  expect tab.texts(css(".savings :is(strong, .recent)"))
    == ["29 min", "None of them is still going on."]
  tab.click("Evidence for problem 18")
  expect tab.has_text(css("dialog hgroup"), "35 min lost on 1 commit.")
}

test "a bug on a branch's latest commit is still going on, until that branch has passed" {
  set_time_limit(120s)
  tab = open_tab("/?history=142&days=0-14")
  expect headings(tab)[0] == "Still going on: 6 problems, 1,682 min"
  expect headings(tab).last() == "Too rare to judge: 1 problem, 64 min"
  expect row(tab, 5, ".title, .standing, .origin")
    == ["auth/reset_password", "Broken as of Sep 14, 50 min since Sep 8", "Isolated commits"]

  tab.type("Last day", "15")
  expect row(tab, 6, ".title, .standing")
    == ["auth/reset_password", "Broken as of Sep 15, 50 min since Sep 9"]

  tab.type("Last day", "16")
  tab.click("Too rare to judge: 2 problems, 114 min")
  expect tab.texts(css(".section-rare .title")).has("auth/reset_password")
}

test "two isolated commits are only too rare to judge once neither is a branch's latest" {
  tab = open_tab("/?history=2&days=0-64&only=export_csv.breakage")
  expect headings(tab) == ["Still going on: 1 problem, 53 min"]
  expect row(tab, 1) == ["orders/export_csv", "53 min", "Broken as of Nov 3, 53 min since Oct 28"]
  expect row(tab, 1, ".reach")[0].starts_with("2 commits, ")

  tab.type("Last day", "65")
  expect headings(tab) == ["Too rare to judge: 1 problem, 53 min"]
  expect tab.is_visible("Nothing here is still going on.")
}

test "isolated commits are judged from the day of the third" {
  tab = open_tab("/?history=2&days=0-78&only=export_csv.breakage")
  expect headings(tab) == ["Too rare to judge: 1 problem, 53 min"]
  expect row(tab, 1) == ["orders/export_csv", "53 min", "Too rare to judge"]
  expect row(tab, 1, ".reach")[0].starts_with("2 commits, ")

  tab.type("Last day", "79")
  expect headings(tab) == ["Gone quiet: 1 problem, 80 min"]
  expect row(tab, 1) == ["orders/export_csv", "80 min", "Last failed Nov 18"]
  expect row(tab, 1, ".reach")[0].starts_with("3 commits, ")
}

test "isolated commits that are hidden count toward the three" {
  tab = open_tab("/?history=2&only=facets.breakage.main")
  expect headings(tab) == ["Gone quiet: 1 problem, 5 min"]
  expect row(tab, 1) == ["3 search tests", "5 min", "Last failed Nov 26"]
  expect row(tab, 1, ".reach") == ["1 commit, Sep 21"]
}

test "a stretch of just two commits isn't too rare to judge" {
  tab = open_tab("/?history=7&only=date_picker.breakage")
  expect tab.count(css(".problem")) == 3 and tab.count(css(".section-quiet .problem")) == 3
  expect row(tab, 3) == ["ui/date_picker on feat/one-click", "24 min", "Last failed Sep 14"]
  expect row(tab, 3, ".reach")[0].starts_with("2 commits, ")
}
