import test_tabs { BrowserTab, css, open_tab }
import ../model
import ../rules/cause { Cause }

with test_tabs

test "each row has its test's figures under the filter, costliest first" {
  entries = model.entries().filter(it => it.branch == :main)
  costliest = entries.group_by(it => it.test).values().sorted_by(own => -model.cost(own))
  tab = open_tab("/?only=main")
  expected = costliest[..10].flat_map(own => {
    counts = Cause.all.map(cause => own.count(it => it.cause == cause))
    minutes: List<Int> = [own.sum(it => it.waiting), own.sum(it => it.rerunning), model.cost(own)]
    [own[0].test.label()] + (counts + minutes).map(number => number.with_commas())
  })

  expect tab.texts(css(".test-table tbody :is(td, th)")) == expected
}

test "a test on a later page can be chosen, and is then the only row" {
  tab = open_tab("/")
  tab.click("Next page")
  name = tab.texts(css(".test-table tbody button"))[0]
  tab.click("Filter by {name}")
  expect tab.texts(css(".test-table tbody button")) == [name]
}

test "choosing a branch returns to the first page" {
  tab = open_tab("/?history=2")
  tab.click("Next page")
  tab.click(css("[aria-label='main runs'] .name"))
  expect tab.texts(css(".test-table tbody button"))[0] == "ui/date_picker"
  expect tab.is_disabled("Previous page")
}

type Change = branch | machine | cause | dates | drag | clear | history | back

fn make_change(tab: BrowserTab, change: Change) {
  match change {
    :branch => tab.click(css("[aria-label='main runs'] .name"))
    :machine => tab.click(css("[aria-label='birch runs'] .name"))
    :cause => tab.click(css(".tile.cause-bad_machine"))
    :dates => tab.type("Last day", "100")
    :drag => {
      tab.point_at(css(".timeline .brush"), 20.0, 10.0)
      tab.pointer_down()
      tab.point_at(css(".timeline .brush"), 400.0, 10.0)
    }
    :clear => tab.click("Clear filters")
    :history => tab.click("New history")
    :back => tab.back()
  }
}

test "any change of filters, dates or history returns to the first page, and keeps the sort" {
  set_time_limit(120s)
  change = Change.all[each(0..Change.all.size)]
  tab = open_tab("/")
  if change is :clear | :back { tab.type("First day", "1") }
  tab.click("Test")
  tab.click("Next page")

  // A tick changes none of the rows.
  tab.click("Fix problem 1")
  expect tab.is_enabled("Previous page")

  make_change(tab, change)
  expect tab.is_disabled("Previous page") and tab.is_enabled("Next page")
  expect tab.texts(css(".test-table tbody button")).is_sorted()
}
