import test_tabs { css, open_tab, role }
import ../model

with test_tabs

test "a machine can be found by typing, and removed by its chip" {
  failures = model.entries().count(it => it.machine == :comet)
  runs = model.commits().flat_map(it => it.runs).count(it => it.machine == :comet)
  tab = open_tab("/")
  tab.type("Filters", "COMET")
  tab.click(role(:option, "comet"))
  expect tab.texts(css(".count")) == ["{failures} test failures in {runs} runs"]
  expect tab.is_enabled("Clear filters")

  tab.click(css(".chip-remove"))
  expect tab.is_disabled("Clear filters")
}

test "spaces round a name don't hide it" {
  tab = open_tab("/")
  tab.type("Filters", each("comet ", " comet", "comet\u{a0}"))
  expect tab.count(role(:option, "comet")) == 1
}

test "a search that finds nothing says so, and filters nothing" {
  tab = open_tab("/")
  tab.type("Filters", "zzz")
  expect tab.has_text(css("body"), "Nothing has that name.")
  tab.press_in("Filters", "enter")
  expect tab.is_disabled("Clear filters")
}

test "filters that leave no runs say so, and can be cleared" {
  busy_days = model.commits().filter(it => it.branch == :release).map(it => Int(it.day))
  quiet = [5, 6, 12, 13, 19, 20].first_where(day => not busy_days.has(day)) else panic("all busy")
  tab = open_tab("/?days={quiet}-{quiet}&only=release")
  expect tab.is_visible("No runs match these filters. Try more days, or remove a filter.")
  expect tab.texts(css(".tile strong")).all(text => text == "0 min")

  tab.click("Clear filters")
  expect tab.count(css(".bar")) == 112
}

test "a name can be typed with spaces between its words" {
  (words, label) = each(("date picker", "ui/date_picker"), ("feat new search", "feat/new-search"))
  tab = open_tab("/")
  tab.type("Filters", words)
  expect tab.texts(css("[role=option]")) == [label]
}

test "every name is found, whichever separator is typed between its words" {
  separator = each(" ", "_", "-", "/")
  for choice in all_choices() {
    var typed = choice.label()
    for own in [" ", "_", "-", "/"] { typed = typed.replace(own, separator) }
    expect choices_matching(typed) == [choice]
  }

  // A separator doesn't stand for a letter, or for nothing.
  for typed in ["co{separator}et", "com{separator}et"] { expect choices_matching(typed).is_empty() }
}
