// Compares the whole board with the plain model, on other histories and under every kind of filter.
import random
import test_tabs { BrowserTab, css, open_tab }
import ./model { Entry }
import ./page_helpers { in_problem }
import ./rules/cause { Cause }
import ./rules/history { Commit }
import ./rules/project { Branch, Machine, Test }

with test_tabs

// What the board ought to be showing. `only` has the names of all that's chosen, and `fixed` has
// the culprits that are ticked.
data Expected {
  seed: Int,
  commits: List<Commit>,
  entries: List<Entry>,
  groups: List<List<Test>>,
  by_culprit: Map<Text, List<Entry>>,
  first_day: Int = 0,
  last_day: Int = 111,
  only: List<Text> = [],
  fixed: List<Text> = [],
  is_by_cost: Bool = false,
}

fn Expected.new(history: Int) -> Expected {
  entries = model.entries(history)
  groups = model.groups(entries)
  by_culprit = entries.group_by(it => model.culprit(it, groups))
  Expected { seed: history, commits: model.commits(history), entries, groups, by_culprit }
}

// All the entries of the problem that has these, whatever is hidden.
fn Expected.whole(self, own: [Entry]) -> [Entry] { @by_culprit[model.culprit(own[0], @groups)] }

fn Expected.status(self, own: [Entry]) -> Text { model.status(@whole(own), @commits, @last_day) }

fn Expected.first_recent(self) -> Int { max(@first_day, @last_day - 6) }

fn Expected.recent(self, own: [Entry]) -> List<Entry> {
  own.filter(it => it.day >= @first_recent())
}

// A name is let through if it's chosen, or if nothing of its kind is.
fn Expected.allowed(self) -> Set<Text> {
  kinds: List<List<Text>> = [
    Cause.all.map(it => Text(it.name)),
    Test.all.map(it => Text(it.name)),
    Machine.all.map(it => Text(it.name)),
    Branch.all.map(it => Text(it.name)),
  ]
  Set.of(@only + kinds.filter(kind => not kind.any(name => @only.has(name))).flatten())
}

fn Expected.shown(self, some_entries: [Entry]) -> List<Entry> {
  allowed = @allowed()
  some_entries.filter(it => {
    names = [it.cause.name, it.test.name, it.machine.name, it.branch.name]
    @first_day <= it.day <= @last_day and names.all(name => allowed.has(name))
  })
}

fn Expected.problems(self) -> List<List<Entry>> {
  by_cost = model.problems(@shown(@entries), @groups)
  if @is_by_cost { return by_cost }

  ongoing = @having("ongoing", by_cost).sorted_by(own => -model.cost(@recent(own)))
  ongoing.filter(own => own[0].stretch is not none)
    + ongoing.filter(own => own[0].stretch is none)
    + @having("quiet", by_cost)
    + @having("rare", by_cost)
}

fn Expected.having(self, verdict: Str, ranked: [List<Entry>]) -> List<List<Entry>> {
  ranked.filter(own => @status(own) == verdict)
}

fn compare(tab: BrowserTab, expected: Expected) {
  shown = expected.shown(expected.entries)
  expect tab.has_text(css(".masthead"), "Invented history #{expected.seed}:")
  expect tab.texts(css(".total strong")) == [model.cost_text(shown)]
  expect model.number_in(tab.texts(css(".count"))[0]) == shown.size
  compare_percents(tab, expected)
  compare_groups(tab, expected)
  ranked = expected.problems()
  compare_problems(tab, ranked)
  compare_names(tab, expected, ranked)
  compare_statuses(tab, expected, ranked)
  compare_sections(tab, expected, if expected.is_by_cost { [] } else { ranked })
  if not shown.is_empty() { compare_savings(tab, expected) }
}

fn compare_percents(tab: BrowserTab, expected: Expected) {
  only = expected.only.filter(name => Cause.from_name(name) is none)
  percents = model.percents(Expected { ..expected, only }.shown(expected.entries))
  expect tab.texts(css("button.tile .figure span")) == percents.map(points => "{points}%")
}

fn compare_groups(tab: BrowserTab, expected: Expected) {
  allowed = expected.allowed()
  rows = expected.groups.map(group => group.filter(test => allowed.has(test.name)))
  expect tab.count(css(".group")) == rows.count(group => group.size > 1)
  for place, group in rows {
    names = css(".grid-part:first-child > div:nth-of-type({place + 1}) .name")
    expect tab.texts(names) == group.map(test => test.label())
  }
}

fn compare_problems(tab: BrowserTab, ranked: [List<Entry>]) {
  for heading in tab.texts(css(".fold[aria-expanded=false]")) { tab.click(heading) }
  if tab.count(css(".problem")) < ranked.size { tab.click(css(".more")) }
  expect tab.texts(css(".problem .rank")) == List.filled_by(ranked.size, place => "{place + 1}")
  expect tab.texts(css(".problem strong")) == ranked.map(own => model.cost_text(own))
  expect tab.texts(css(".problem .kind")) == ranked.map(own => Text(own[0].cause.label))
  expect tab.texts(css(".problem .origin"))
    == ranked.filter(own => own[0].cause == :breakage).map(own => model.origin(own[0]))
}

// A problem is named for all the failures that its Fix covers, and marks the tests that are hidden.
fn compare_names(tab: BrowserTab, expected: Expected, ranked: [List<Entry>]) {
  var titles = List<Text>(), lines = List<List<Text>>()
  for own in ranked {
    whole = expected.whole(own)
    names = model.tests_in(whole).map(test => {
      if own.any(it => it.test == test) { Text(test.name) } else { "{test.name} (hidden)" }
    })

    titles.push(model.title(whole))
    if own[0].cause != :bad_machine and names.size > 1 { lines.push(names) }
  }

  expect tab.texts(css(".problem .title")) == titles
  expect tab.texts(css(".problem .members")) == lines.map(names => names.join(" + "))
  expect tab.texts(css(".problem .dimmed"))
    == lines.flatten().filter(it => it.ends_with("(hidden)"))
}

fn compare_sections(tab: BrowserTab, expected: Expected, ranked: [List<Entry>]) {
  names = [("ongoing", "Still going on"), ("quiet", "Gone quiet"), ("rare", "Too rare to judge")]
  var headings = List<Text>()
  for (verdict, name) in names {
    own = expected.having(verdict, ranked)
    count = if own.size == 1 { "1 problem" } else { "{own.size} problems" }
    if own.size > 0 {
      headings.push("{name}: {count}, {model.cost_text(own.flatten())}")
    }

    expect tab.count(css(".section-{verdict} .problem")) == own.size
  }

  expect tab.texts(css(".by-status h3")) == headings
  expect tab.is_visible(css(".none-ongoing"))
    == (ranked.size > 0 and expected.having("ongoing", ranked).is_empty())
}

fn compare_statuses(tab: BrowserTab, expected: Expected, ranked: [List<Entry>]) {
  expect tab.texts(css(".as-of")) == ["as of {model.date(expected.last_day)}"]
  expect tab.texts(css(".problem .standing")) == ranked.map(own => expected.status_line(own))
}

fn Expected.status_line(self, own: [Entry]) -> Text {
  verdict = @status(own)
  if verdict == "rare" { return "Too rare to judge" }
  if verdict == "quiet" {
    last = @whole(own).last_where(it => it.day <= @last_day) else panic("it hadn't failed")
    return "Last failed {model.date(last.day)}"
  }

  opening: Text = match own[0].cause {
    :unreliable => "Still failing"
    :breakage => "Broken as of {model.date(@last_day)}"
    :bad_machine => "Still sick"
  }

  "{opening}, {model.cost_text(@recent(own))} since {model.date(@first_recent())}"
}

fn compare_savings(tab: BrowserTab, expected: Expected) {
  spared = expected.shown(model.spared(expected.entries, expected.groups, expected.fixed))
  figures: List<Text> = if expected.fixed.is_empty() { [] } else { [model.cost_text(spared)] }
  expect tab.texts(css(".savings strong")) == figures
  if expected.fixed.is_empty() { return }

  ongoing = expected.fixed.filter(it => expected.status(expected.by_culprit[it]) == "ongoing")
  recent = expected.recent(expected.shown(model.spared(expected.entries, expected.groups, ongoing)))
  start = model.date(expected.first_recent())
  sentence: Text = if ongoing.is_empty() {
    "None of them is still going on."
  } else {
    "Since {start}, the ongoing ones would have saved {model.cost_text(recent)}."
  }

  expect tab.texts(css(".savings .recent")) == [sentence]
}

// Ways to use the page. A number picks one of the rows that are showing.
type Step =
  | click_cause(Cause)
  | click_row(u8)
  | click_problem(u8)
  | tick_problem(u8)
  | slide_last_day(u8)
  | show_all_dates
  | clear_filters
  | new_history
  | new_history_and_back
  | reload
  | switch_order

type Steps = List<Step> where it.size <= 10

fn Expected.follow(edit self, tab: BrowserTab, step: Step) {
  ranked = @problems()
  match step {
    :click_cause(cause) => {
      tab.click(css(".tile.cause-{cause.name}"))
      flip(edit @only, cause.name)
    }
    :click_row(number) => {
      labels = tab.texts(css(".strip .name"))
      label = labels[number % labels.size]
      tab.click(css("[aria-label='{label} runs'] .name"))
      flip(edit @only, (label.cut('/').1 else label).replace("-", "_"))
    }
    :click_problem(_) | :tick_problem(_) if ranked.is_empty() => return
    :click_problem(number) => {
      tab.click(in_problem(number % ranked.size + 1, ".title"))
      @single_out(ranked[number % ranked.size])
    }
    :tick_problem(number) => {
      tab.click("Fix problem {number % ranked.size + 1}")
      flip(edit @fixed, model.culprit(ranked[number % ranked.size][0], @groups))
    }
    :slide_last_day(number) => {
      @last_day = @first_day + number % (112 - @first_day)
      tab.type("Last day", "{@last_day}")
    }
    :show_all_dates => {
      if (@first_day, @last_day) != (0, 111) { tab.click("Show all dates") }
      @first_day = 0
      @last_day = 111
    }
    :clear_filters => {
      if tab.is_enabled("Clear filters") { tab.click("Clear filters") }
      self = Expected { ..self, first_day: 0, last_day: 111, only: [] }
    }
    :new_history => {
      tab.click("New history")
      expect history_in(tab) != @seed
      fresh = Expected(history_in(tab) else panic("the address names no history"))
      self = Expected { ..fresh, is_by_cost: @is_by_cost }
    }
    :new_history_and_back => {
      tab.click("New history")
      tab.back()
    }
    :reload => tab.reload()
    :switch_order => {
      tab.click(if @is_by_cost { "Ongoing first" } else { "Costliest first" })
      @is_by_cost = not @is_by_cost
    }
  }
}

fn Expected.single_out(edit self, own: [Entry]) {
  @only.retain(name => Cause.from_name(name) is none)
  @only.push(own[0].cause.name)
  if own[0].cause == :bad_machine {
    @only.retain(name => Machine.from_name(name) is none)
    @only.push(own[0].machine.name)
  } else {
    @only.retain(name => Test.from_name(name) is none)
    @only.append(own.map(it => Text(it.test.name)))
  }
}

fn flip(edit names: List<Text>, name: Str) {
  if names.has(name) { names.retain(other => other != name) } else { names.push(name) }
}

fn history_in(tab: BrowserTab) -> Int? {
  (try tab.address().cut_text("history=").1).cut('&').0.to_int()
}

fn walk(history: Int, steps: [Step]) {
  var expected = Expected(history)
  tab = open_tab("/?history={history}")
  compare(tab, expected)
  for step in steps {
    expected.follow(tab, step)
    compare(tab, expected)
  }
}

// A step takes half a second, so these are a few long walks, and not 200 generated ones.
test "the board agrees with the model after each of many random steps" {
  set_time_limit(120s)
  var rng = random.new(each(0..8))
  var steps = List<Step>()
  for _ in 0..16 {
    number = u8(rng.below(256))
    kinds: List<Step> = [
      :click_cause(Cause.all[number % 3]), :click_row(number), :click_row(number),
      :click_problem(number), :tick_problem(number), :tick_problem(number),
      :slide_last_day(number), :show_all_dates, :clear_filters, :new_history,
      :new_history_and_back, :reload, :switch_order,
    ]
    steps.push(kinds[rng.below(kinds.size)])
  }

  walk(rng.below(10_000), steps)
}

test "a new history and either order stay through every kind of step" {
  set_time_limit(120s)
  walk(
    first_seed,
    List.filled(each(0, 1), Step.switch_order) + [
      :tick_problem(0), :click_row(3), :new_history, :tick_problem(0), :tick_problem(1),
      :tick_problem(3), :click_row(31), :click_row(26), :slide_last_day(70),
      :click_cause(:unreliable), :click_problem(1), :click_row(0), :show_all_dates, :reload,
      :clear_filters, :click_cause(:bad_machine), :click_problem(0), :tick_problem(0),
      :new_history_and_back,
    ],
  )
}

test "no filter changes a history's groups, classes, minutes or titles" {
  set_time_limit(120s)
  whole = Expected(each(first_seed, 11))
  tab = open_tab("/?history={whole.seed}")
  compare(tab, whole)

  cases = [
    (0, 111, "release"),
    (0, 111, "one_click.upgrades"),
    (0, 111, "delta"),
    (0, 111, "breakage"),
    (0, 111, "bad_machine"),
    (0, 111, "login.merge_guest.facets.totals.sales_tax"),
    (40, 46, ""),
    (10, 80, "unreliable.main.atlas.comet.facets.reindex.row_locks"),
  ]
  for (first_day, last_day, only) in cases {
    tab.visit("/?history={whole.seed}&days={first_day}-{last_day}&only={only}")
    names = only.split('.').list().map(name => Text(name))
    compare(tab, Expected { ..whole, first_day, last_day, only: names })
  }
}

test "the largest and smallest numbers name histories too" {
  set_time_limit(120s)
  walk(each(Int.min_value(), Int.max_value()), [:tick_problem(0), :reload])
}
