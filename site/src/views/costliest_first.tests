import test_tabs { css, open_tab }
import ../model
import ../page_helpers { row }

with test_tabs

test "the whole list is in order, and adds up to the total" {
  tab = open_tab("/?order=cost")
  expect tab.count(css(".problem")) == 8
  tab.click(css(".more"))
  minutes = tab.texts(css(".problem strong")).map(text => model.number_in(text))
  expect minutes.reversed().is_sorted() and minutes.sum() == model.cost(model.entries())
}

test "the whole list stays open through a filter and the other order, until Show fewer" {
  set_time_limit(120s)
  tab = open_tab("/?history=2&order=cost")
  tab.click("Show 25 more")
  expect tab.count(css(".problem")) == 33 and tab.is_visible("Show fewer")
  tab.click(css(".tile.cause-breakage"))
  expect tab.count(css(".problem")) == 16
  for order in ["Ongoing first", "Costliest first"] { tab.click(order) }
  expect tab.count(css(".problem")) == 16

  tab.click("Show fewer")
  expect tab.count(css(".problem")) == 8 and tab.is_visible("Show 8 more")
}

test "a one-off keeps its place in Costliest first, and says that it's too rare to judge" {
  tab = open_tab("/?history=2&order=cost")
  tab.click("Show 25 more")
  expect row(tab, 16) == ["3 search tests", "63 min", "Last failed Nov 26"]
  expect row(tab, 17) == ["ui/drag_and_drop", "35 min", "Too rare to judge"]
}
