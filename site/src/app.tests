import test_tabs { BrowserTab, css, open_tab }
import ./model

with test_tabs

test "the masthead counts the history" {
  commits = model.commits()
  runs = commits.flat_map(commit => commit.runs).size
  counts = "{commits.size.with_commas()} commits and {runs.with_commas()} runs"
  expect open_tab("/").is_visible("Invented history #2: {counts}, Aug 31 – Dec 20")
}

test "a new history survives a reload, and Back returns to the old one" {
  tab = open_tab("/")
  first = tab.texts(css(".total strong"))
  tab.click("New history")
  second = tab.texts(css(".total strong"))
  expect second != first

  tab.reload()
  expect tab.texts(css(".total strong")) == second
  tab.back()
  expect tab.texts(css(".total strong")) == first
}

test "the help opens and closes" {
  tab = open_tab("/")
  tab.click("How it works")
  expect tab.has_text(css("dialog"), "at least 3 commits and 12 different tests")
  expect tab.has_text(css("dialog"), "two or more commits in a row on one branch")
  for rule in ["fewer than 3 commits", "or the 6 before", "latest commit", "3 runs in a row"] {
    expect tab.has_text(css("dialog"), rule)
  }

  expect tab.has_text(css("dialog"), "has stretches first and then the rest")
  expect tab.has_text(css("dialog"), "on a branch's latest commit, on however few commits")
  expect tab.has_text(css("dialog"), "After that, an “Isolated commits” problem is too rare")
  expect tab.has_text(css("dialog"), "a past day is judged with hindsight")

  tab.click("Close")
  expect tab.count(css("dialog")) == 0
}

test "an address that makes no sense shows the whole first history" {
  tab = open_tab("/?history=abc&days=90-900&only=nobody")
  expect tab.texts(css(".total strong")) == [model.cost_text(model.entries())]
}

test "the page fits a phone, a tablet and a laptop" {
  tab = open_tab("/")
  for width in [360, 800, 1130] {
    tab.resize(width, 800)
    expect not tab.overflows_horizontally(css("html"))
  }
}

test "random clicking never breaks the page" {
  set_time_limit(120s)
  open_tab(each("/", "/?history=7&days=20-21")).run_random_steps(40)
}

// The body has the gray background.
fn fills_window(tab: BrowserTab, width: Int, height: Int) -> Bool {
  tab.resize(width, height)
  body = tab.bounding_box(css("body"))
  body.y == 0.0 and body.height >= F64(height)
}

test "the background fills a tall window when no runs match" {
  tab = open_tab("/?days=5-5&only=release.atlas")
  expect tab.has_text(css(".builds"), "No runs match") and fills_window(tab, 1400, 1400)
}

test "the background fills any window, however much the board has to show" {
  set_time_limit(120s)
  tab = open_tab(each("/", "/?only=labels", "/?days=5-5&only=release.atlas"))
  for (width, height) in [(360, 800), (800, 2000), (2160, 3840)] {
    expect fills_window(tab, width, height)
  }
}
