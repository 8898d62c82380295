import test_tabs { css, open_tab }
import ../model
import ../page_helpers { in_problem }

with test_tabs

test "clicking a problem leaves just its minutes on the board" {
  set_time_limit(120s)
  tab = open_tab("/?days=0-90&only=main&order=cost")
  tab.click(css(".more"))
  for place, minutes in tab.texts(css(".problem strong")).first_items(12) {
    tab.click(in_problem(place + 1, ".title"))
    expect tab.texts(css(".total strong, .problem strong")) == [minutes, minutes]
    expect tab.is_visible("Costliest commit") and tab.count(css(".exhibit")) == 1
    tab.click("Show all problems")
  }
}

test "dates with no failures have nothing to fix" {
  tab = open_tab("/?days=0-0&only=labels")
  expect tab.is_visible("Nothing failed here, so there's nothing to fix.")
}

test "a short list ends with the commit that cost most" {
  entries = model.entries().filter(it => it.test == :upload and it.cause == :bad_machine)
  by_commit = entries.group_by(it => it.hash).values()
  hash = by_commit.sorted_by(own => -model.cost(own))[0][0].hash
  expect open_tab("/?only=upload.bad_machine").texts(css(".example code")) == [hash]
}
