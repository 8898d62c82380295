import test_tabs { BrowserTab, css, open_tab }
import ../model

with test_tabs

fn strip(label: Str) -> Text { "[aria-label='{label} runs']" }

fn names(tab: BrowserTab) -> List<Text> { tab.texts(css(".strip .name")) }

test "every test, machine and branch shows the minutes that its failures cost" {
  entries = model.entries()
  tab = open_tab("/")
  expected = names(tab).map(name => {
    model.cost_text(
      entries.filter(
        it => name == it.test.label() or name == it.machine.name or name == it.branch.label
      )
    )
  })

  expect expected.size == 26 + 5 + 5
  expect tab.texts(css(".strip .lost")) == expected
}

test "a row has a colored cell for each day that it failed, and a green one for each other" {
  entries = model.entries().filter(it => it.test == :refund)
  commits = model.commits()
  tab = open_tab("/?days=0-27")
  row = strip("checkout/refund")
  path = tab.attribute(css("{row} path"), "d") else ""

  var cells = 0
  for day in 0..28 {
    own = entries.filter(it => it.day == day)
    expect path.contains("M{day}.") == own.is_empty()
    if own.is_empty() { continue }

    cells += 1
    cell = "{row} .cell:nth-of-type({cells})"
    runs = commits.filter(it => it.day == day).flat_map(it => it.runs).size
    causes = Cause.all.filter(cause => own.any(it => it.cause == cause))
    listed = causes.map(cause => cause.label.lower_ascii()).join(", ")
    expect tab.attribute(css(cell), "data-tip")
      == "checkout/refund, {model.date(day)}: failed {own.size} of {runs} runs ({listed})"
    expect Cause.all.filter(cause => tab.count(css("{cell} .cause-{cause.name}")) == 1) == causes
  }

  expect cells > 0 and tab.count(css("{row} .cell")) == cells
}

test "clicking a test, a machine and a branch narrows the board, and each can be undone" {
  entries = model.entries().filter(it => it.test == :refund and it.branch == :main)
  tab = open_tab("/")
  for name in ["checkout/refund", "atlas", "main"] { tab.click(css(".strip .name", text: name)) }
  expect names(tab) == ["checkout/refund", "atlas", "main"]
  expect tab.texts(css(".total strong, .lost"))
    == List.filled(4, model.cost_text(entries.filter(it => it.machine == :atlas)))

  tab.click("Show all machines")
  expect tab.texts(css(".total strong")) == [model.cost_text(entries)]
  tab.click("Show all branches")
  expect names(tab).size == 11
  tab.click(css(".strip .name", text: "checkout/refund"))
  expect names(tab).size == 36
}

test "hiding the other machines' runs changes no failure's class" {
  entries = model.entries()
  tab = open_tab("/")
  for machine in Machine.all {
    tab.visit("/?only={machine.name}")
    own = entries.filter(it => it.machine == machine)
    expect tab.texts(css("button.tile strong"))
      == Cause.all.map(cause => model.cost_text(own.filter(it => it.cause == cause)))
  }
}

test "choosing a cause turns the other failures gray, and not green" {
  tab = open_tab("/")
  failed = tab.count(css(".cell"))
  expect tab.count(css(".cell .other")) == 0
  tab.click(css(".tile.cause-breakage"))
  expect tab.count(css(".cell .other")) + tab.count(css(".cell .cause-breakage")) == failed
}
