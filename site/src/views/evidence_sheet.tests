import messages
import test_tabs { BrowserTab, css, open_tab }
import ../model
import ../page_helpers { cells, click_here, open_with_touch, point_at_column }
import ../rules/ledger { Ledger }
import ../rules/project { Machine, Test }
import ../rules/samples

test "each verdict gives its own reason" with Intl = messages.English {} {
  failing = samples.run(:birch, [:login])
  cases: List<(Commit, Text)> = [
    (samples.flipped(:birch, [:login]), "the same code both failed and passed."),
    (samples.commit([failing]), "nobody reran this commit"),
    (samples.commit([failing, failing]), "it failed 2 times out of 2."),
    (samples.flipped(:birch, Test.all), "birch was having a bad day"),
  ]
  for (commit, expected) in cases {
    expect reason(Ledger(List.filled(3, commit)).failures[..1], commit).starts_with(expected)
  }
}

test "a reason names just the machines behind its failures, once each, in the order of their runs" (
  ran: List<Machine>,
  hidden: Machine,
) with Intl = messages.English {} {
  // Each of these machines fails every test on three commits, which ember then passes.
  sick = ran.filter(machine => machine != :ember).first_items(6)
  runs = sick.map(machine => samples.run(machine, Test.all)) + [samples.run(:ember, [])]
  ledger = Ledger(List.filled(3, samples.commit(runs)))
  expected = Set.of(sick.filter(machine => machine != hidden)).keys()

  found = exhibits(ledger.failures.filter(it => it.machine != hidden), ledger)
  expect found.is_empty() == expected.is_empty()
  for exhibit in found {
    said = reason(exhibit.asked, exhibit.commit).replace(",", "").split(' ').list()
    expect said.filter_map(word => Machine.from_name(word)) == expected
  }
}

test "a problem's evidence starts with its costliest commit, hidden runs included" with test_tabs {
  entries = model.entries()
  own = entries.filter(
    it => it.test == :facets and it.machine == :atlas and it.cause == :unreliable
  )
  by_commit = own.group_by(it => it.hash).values().sorted_by(it => -model.cost(it))
  hash = by_commit[0][0].hash
  commit = model.commits().first_where(it => it.hash == hash) else panic("no such commit")

  tab = open_tab("/?only=facets.atlas")
  tab.click(css(".problem:first-child .show-evidence"))
  expect tab.has_text(
    css("dialog hgroup"),
    "{model.cost_text(own)} lost on {by_commit.size} commits.",
  )
  expect tab.texts(css("dialog code")) == by_commit[..10].map(it => it[0].hash)

  first = "dialog .exhibit:first-of-type"
  steps = tab.texts(css("{first} .what"))
  expect steps.size == commit.runs.size
  for attempt, run in commit.runs {
    outcome = if run.failed.is_empty() { "passed" } else { "failed" }
    expect steps[attempt] == "Run {attempt + 1} {outcome} on {run.machine.name}"
  }

  expect tab.texts(css("{first} .run:not(:first-child) small"))
    == commit.runs[1..].map(run => "waited {run.waiting} min, ran {run.running} min")
  expect tab.texts(css("{first} .test"))
    == entries.filter(it => it.hash == hash).map(it => "{it.test.name} {model.cost_text([it])}")
  expect tab.count(css("{first} .asked")) == by_commit[0].size

  tab.click("Show more commits")
  expect tab.count(css("dialog .exhibit")) == min(by_commit.size, 20)
}

test "a failed cell opens its own evidence, and a green one opens nothing" with test_tabs {
  entries = model.entries().filter(it => it.test == :upload)
  own = entries.filter(it => it.day == entries[0].day)
  tab = open_tab("/")
  tab.press_in(css("#cursor-upload"), "enter")
  expect tab.count(css("dialog")) == 0

  tab.press("right")
  tab.press("enter")
  expect tab.texts(css("dialog h2")) == ["media/upload, {model.date(own[0].day)}"]
  expect Set.of(tab.texts(css("dialog code"))) == Set.of(own.map(it => it.hash))
  tab.click("Close")
  expect tab.count(css("dialog")) == 0
}

test "a mouse can open a cell too" with test_tabs {
  day = model.entries().filter(it => it.test == :upload)[0].day
  tab = open_tab("/?only=upload")
  point_at_column(tab, cells("media/upload"), day)
  click_here(tab)
  expect tab.texts(css("dialog h2")) == ["media/upload, {model.date(day)}"]
}

test "going Back to another history closes the evidence" with test_tabs {
  tab = open_tab("/")
  tab.click("New history")
  tab.click(css(".problem:first-child .show-evidence"))
  expect tab.count(css("dialog")) == 1
  tab.back()
  expect tab.count(css("dialog")) == 0
}

test "a finger can open a cell too" with test_tabs {
  day = model.entries().filter(it => it.test == :upload)[0].day
  tab = open_with_touch("/?only=upload&days={day - 5}-{day + 5}")
  tab.tap(cells("media/upload"))
  expect tab.texts(css("dialog h2")) == ["media/upload, {model.date(day)}"]
}

// Opens a row's last cell, and reads what's said of bad machines on one of its commits.
fn blame_in_last_cell(tab: BrowserTab, row: Str, hash: Str) -> List<Text> {
  tab.point_at(cells(row), tab.bounding_box(cells(row)).width - 2.0, 5.0)
  click_here(tab)
  place = tab.texts(css("dialog code")).find(hash) else panic("not in the evidence")
  tab.texts(css("dialog .exhibit:nth-of-type({place + 1}) .verdict.cause-bad_machine"))
}

test "the evidence names both bad machines on a commit, or just the one in question"
    with test_tabs {
  tab = open_tab("/?history=0&days=0-44&only=one_click")
  expect blame_in_last_cell(tab, "feat/one-click", "68904f6") == [
    "Bad machine: birch and delta were having a bad day, and another machine passed what each failed.",
  ]
  expect tab.has_text(css("dialog hgroup"), "130 min lost on 3 commits.")

  tab.click("Close")
  expect blame_in_last_cell(tab, "delta", "68904f6")
    == ["Bad machine: delta was having a bad day, and another machine passed what it failed."]
}
