import test_tabs { BrowserTab, css, open_tab }
import ../model

with test_tabs

fn names(tab: BrowserTab) -> List<Text> { tab.texts(css(".strip .name")) }

test "every test, machine and branch shows the minutes that its failures cost" {
  entries = model.entries()
  tab = open_tab("/")
  expected = names(tab).map(name => {
    model.cost_text(
      entries.filter(
        it => name == it.test.label() or name == it.machine.name or name == it.branch.label
      )
    )
  })

  expect expected.size == 26 + 5 + 5
  expect tab.texts(css(".strip .lost")) == expected
}

test "clicking a test, a machine and a branch narrows the board, and each can be undone" {
  entries = model.entries().filter(it => it.test == :refund and it.branch == :main)
  tab = open_tab("/")
  for name in ["checkout/refund", "atlas", "main"] { tab.click(css(".strip .name", text: name)) }
  expect names(tab) == ["checkout/refund", "atlas", "main"]
  expect tab.texts(css(".total strong, .lost"))
    == List.filled(4, model.cost_text(entries.filter(it => it.machine == :atlas)))

  tab.click("Show all machines")
  expect tab.texts(css(".total strong")) == [model.cost_text(entries)]
  tab.click("Show all branches")
  expect names(tab).size == 11
  tab.click(css(".strip .name", text: "checkout/refund"))
  expect names(tab).size == 36
}

test "hiding the other machines' runs changes no failure's class" {
  entries = model.entries()
  tab = open_tab("/")
  for machine in Machine.all {
    tab.visit("/?only={machine.name}")
    own = entries.filter(it => it.machine == machine)
    expect tab.texts(css("button.tile strong"))
      == Cause.all.map(cause => model.cost_text(own.filter(it => it.cause == cause)))
  }
}

test "choosing a cause turns the other failures gray, and not green" {
  tab = open_tab("/")
  green = css("[aria-label='main runs'] .pass")
  passes = tab.attribute(green, "d")
  expect tab.count(css("path.other-cause")) == 0 and tab.count(css("path.cause-unreliable")) > 0
  tab.click(css(".tile.cause-breakage"))
  expect tab.count(css("path.other-cause")) > 0 and tab.count(css("path.cause-unreliable")) == 0
  expect tab.attribute(green, "d") == passes
}

test "a bracket joins the tests that fail together, while several of them are showing" {
  tab = open_tab("/?only=facets.reindex.login.upload")
  expect tab.count(css(".group")) == 1
  expect tab.texts(css(".group .name")) == ["search/facets", "search/reindex"]
}

test "choosing dates doesn't change the groups" {
  grouped = css(".group .name")
  expect open_tab("/?days=5-5").texts(grouped) == open_tab("/").texts(grouped)
}
