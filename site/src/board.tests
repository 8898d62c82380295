// Compares the whole board with the plain model, on other histories and under every kind of filter.
import test_tabs { BrowserTab, css, open_tab }
import ./model { Entry }
import ./rules/cause { Cause }
import ./rules/project { Branch, Machine, Test }

with test_tabs

// What the board ought to be showing. `only` has the names of all that's chosen.
data Expected {
  seed: Int,
  entries: List<Entry>,
  groups: List<List<Test>>,
  first_day: Int = 0,
  last_day: Int = 111,
  only: List<Text> = [],
}

fn Expected.new(history: Int) -> Expected {
  entries = model.entries(history)
  Expected { seed: history, groups: model.groups(entries), entries }
}

// A name is let through if it's chosen, or if nothing of its kind is.
fn Expected.allowed(self) -> Set<Text> {
  kinds: List<List<Text>> = [
    Cause.all.map(it => Text(it.name)),
    Test.all.map(it => Text(it.name)),
    Machine.all.map(it => Text(it.name)),
    Branch.all.map(it => Text(it.name)),
  ]
  Set.of(@only + kinds.filter(kind => not kind.any(name => @only.has(name))).flatten())
}

fn Expected.shown(self) -> List<Entry> {
  allowed = @allowed()
  @entries.filter(it => {
    names = [it.cause.name, it.test.name, it.machine.name, it.branch.name]
    @first_day <= it.day <= @last_day and names.all(name => allowed.has(name))
  })
}

fn compare(tab: BrowserTab, expected: Expected) {
  shown = expected.shown()
  expect tab.has_text(css(".masthead"), "Invented history #{expected.seed}:")
  expect tab.texts(css(".total strong")) == [model.cost_text(shown)]
  expect model.number_in(tab.texts(css(".count"))[0]) == shown.size
  compare_groups(tab, expected)
  compare_problems(tab, model.problems(shown, expected.groups))
}

fn compare_groups(tab: BrowserTab, expected: Expected) {
  allowed = expected.allowed()
  rows = expected.groups.map(group => group.filter(test => allowed.has(test.name)))
  expect tab.count(css(".group")) == rows.count(group => group.size > 1)
  for place, group in rows {
    names = css(".section:first-child > div:nth-of-type({place + 1}) .name")
    expect tab.texts(names) == group.map(test => test.label())
  }
}

fn compare_problems(tab: BrowserTab, ranked: [List<Entry>]) {
  if tab.count(css(".problem")) < ranked.size { tab.click(css(".more")) }
  expect tab.texts(css(".problem strong")) == ranked.map(own => model.cost_text(own))
  expect tab.texts(css(".problem .kind")) == ranked.map(own => Text(own[0].cause.label))

  members = ranked.filter(own => own[0].cause != :bad_machine).map(own => {
    Test.all.filter(test => own.any(it => it.test == test)).map(test => Text(test.name))
  })

  expect tab.texts(css(".problem .members"))
    == members.filter(names => names.size > 1).map(names => names.join(" + "))
}

test "no filter changes a history's groups, classes or minutes" {
  set_time_limit(120s)
  whole = Expected(each(first_seed, 11))
  tab = open_tab("/?history={whole.seed}")
  compare(tab, whole)

  cases = [
    (0, 111, "release"),
    (0, 111, "one_click.upgrades"),
    (0, 111, "delta"),
    (0, 111, "breakage"),
    (0, 111, "bad_machine"),
    (0, 111, "login.merge_guest.facets.totals.sales_tax"),
    (40, 46, ""),
    (10, 80, "unreliable.main.atlas.comet.facets.reindex.row_locks"),
  ]
  for (first_day, last_day, only) in cases {
    tab.visit("/?history={whole.seed}&days={first_day}-{last_day}&only={only}")
    names = only.split('.').list().map(name => Text(name))
    compare(tab, Expected { ..whole, first_day, last_day, only: names })
  }
}

test "the largest and smallest numbers name histories too" {
  history = each(Int.min_value(), Int.max_value())
  compare(open_tab("/?history={history}"), Expected(history))
}
