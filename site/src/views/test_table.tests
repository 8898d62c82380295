import test_tabs { css, open_tab }
import ../model
import ../rules/cause { Cause }

with test_tabs

test "each row has its test's figures under the filter, costliest first" {
  entries = model.entries().filter(it => it.branch == :main)
  costliest = entries.group_by(it => it.test).values().sorted_by(own => -model.cost(own))
  tab = open_tab("/?only=main")
  expected = costliest[..10].flat_map(own => {
    counts = Cause.all.map(cause => own.count(it => it.cause == cause))
    minutes: List<Int> = [own.sum(it => it.waiting), own.sum(it => it.rerunning), model.cost(own)]
    [own[0].test.label()] + (counts + minutes).map(number => number.with_commas())
  })

  expect tab.texts(css(".test-table tbody :is(td, th)")) == expected
}

test "a test on a later page can be chosen, and is then the only row" {
  tab = open_tab("/")
  tab.click("Next page")
  name = tab.texts(css(".test-table tbody button"))[0]
  tab.click("Filter by {name}")
  expect tab.texts(css(".test-table tbody button")) == [name]
}

test "choosing a branch returns to the first page" {
  tab = open_tab("/?history=2")
  tab.click("Next page")
  tab.click(css("[aria-label='main runs'] .name"))
  expect tab.texts(css(".test-table tbody button"))[0] == "ui/date_picker"
  expect tab.is_disabled("Previous page")
}
