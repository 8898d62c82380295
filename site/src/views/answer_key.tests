import test_tabs { css, open_tab }
import ../model

with test_tabs

test "the answer key scores the whole history, whatever the filter" {
  entries = model.entries()
  tab = open_tab("/?days=0-3&only=atlas")
  tab.click("Answer key")
  scores = tab.texts(css("dialog tbody td:last-child"))
    .map(text => text.words().list().map(word => Text(word)))
  expect scores.size == 14 and scores.sum(score => model.number_in(score[2])) == entries.size

  right = scores.sum(score => model.number_in(score[0]))
  expect tab.texts(css("dialog strong")) == ["{(right * 200 / entries.size + 1) / 2}%"]

  broken = entries.count(it => it.test == :add_item and it.cause == :breakage)
  row = tab.texts(css("dialog tbody tr"))
    .filter(text => text.contains("A quantity was sent as text"))
  expect row[0].contains("Real breakage") and row[0].ends_with("{broken} of {broken}")

  tab.press("escape")
  expect tab.count(css("dialog")) == 0
}
