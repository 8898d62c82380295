import test_tabs { BrowserTab, css, open_tab }
import ../page_helpers { headings, row }

with test_tabs

fn chosen_order(tab: BrowserTab) -> List<Text> { tab.texts(css(".order [aria-pressed=true]")) }

test "Costliest first is one list with status lines, and one Back leaves it" {
  tab = open_tab("/?history=2")
  for _ in 0..2 { tab.click("Costliest first") }
  expect tab.count(css(".problem")) == 8 and tab.is_visible("Show 25 more")
  expect headings(tab).is_empty()
  expect row(tab, 2) == ["ui/date_picker", "2,371 min", "Last failed Nov 25"]

  tab.back()
  expect chosen_order(tab) == ["Ongoing first"] and headings(tab).size == 3
}

test "filters, Clear filters, New history and a reload keep the order" {
  set_time_limit(120s)
  tab = open_tab("/?history=2&order=cost")
  for control in ["main", "Clear filters", "New history"] {
    tab.click(control)
    expect chosen_order(tab) == ["Costliest first"]
  }

  tab.reload()
  expect chosen_order(tab) == ["Costliest first"] and tab.is_disabled("Clear filters")
}
