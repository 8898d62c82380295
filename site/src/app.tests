import test_tabs { css, open_tab }
import ./model

with test_tabs

test "the masthead counts the history" {
  commits = model.commits()
  runs = commits.flat_map(commit => commit.runs).size
  counts = "{commits.size.with_commas()} commits and {runs.with_commas()} runs"
  expect open_tab("/").is_visible("Invented history #2: {counts}, Aug 31 – Dec 20")
}

test "a new history survives a reload, and Back returns to the old one" {
  tab = open_tab("/")
  first = tab.texts(css(".total strong"))
  tab.click("New history")
  second = tab.texts(css(".total strong"))
  expect second != first

  tab.reload()
  expect tab.texts(css(".total strong")) == second
  tab.back()
  expect tab.texts(css(".total strong")) == first
}
