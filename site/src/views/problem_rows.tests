import test_tabs { BrowserTab, css, open_tab }
import ../model
import ../page_helpers { headings, row }

with test_tabs

test "the search tests are one problem, with their joint figures" {
  own = model.entries().filter(it => it.test.area == "search" and it.cause == :unreliable)
  waiting = own.sum(it => it.waiting).with_commas()
  rerunning = own.sum(it => it.rerunning).with_commas()
  dates = "{model.date(own[0].day)} – {model.date(own[own.size - 1].day)}"

  tab = open_tab("/")
  expect tab.texts(
    css(".problem:first-child :is(.title, strong, .kind, .reach, .members, .split-up)")
  )
    == [
      "3 search tests",
      model.cost_text(own),
      "Unreliable test",
      "{Set.of(own.map(it => it.hash)).size} commits, {dates}",
      "autocomplete + facets + reindex",
      "{waiting} waiting, {rerunning} rerunning",
    ]
}

test "the meters draw each problem's waiting and rerunning to one scale" {
  tab = open_tab(each("/", "/?order=cost"))
  minutes = tab.texts(css(".split-up")).flat_map(text => {
    [model.number_in(text), model.number_in(text.cut_text("waiting, ").1 else "")]
  })

  pixels_per_minute = tab.bounding_boxes(css(".meter"))[0].width / F64(minutes[0] + minutes[1])
  for place, box in tab.bounding_boxes(css(".meter i")) {
    expect (box.width - F64(minutes[place]) * pixels_per_minute).abs() < 0.1
  }
}

test "the meters are drawn to the costliest problem's scale, whichever section it's in" {
  set_time_limit(120s)
  tab = open_tab("/?history=2&only=birch")
  for heading in headings(tab)[1..] { tab.click(heading) }
  expect tab.texts(css(".section-quiet .problem:first-child :is(.rank, .title, strong)"))
    == ["4", "Machine birch", "1,028 min"]

  halves = tab.bounding_boxes(css(".meter i"))
  for place, meter in tab.bounding_boxes(css(".meter")) {
    gap = meter.width - halves[2 * place].width - halves[2 * place + 1].width
    expect (gap < 0.1) == (place == 3)
  }
}

// A problem's title, its minutes, its commits and dates, and where it broke.
const with_commits = ".title, strong, .reach, .origin"

// The rank of the real breakage with this title, which an unreliable test may have too.
fn rank_of(tab: BrowserTab, title: Str) -> Int {
  place = tab.texts(css(".problem.cause-breakage .title")).find(title) else panic("not listed")
  model.number_in(tab.texts(css(".problem.cause-breakage .rank"))[place])
}

test "two bugs that overlap on one branch are two problems, each with its own Fix" {
  tab = open_tab("/?history=11&order=cost")
  tab.click(css(".more"))
  prices = rank_of(tab, "3 cart and checkout tests on feat/new-search")
  header = rank_of(tab, "orders/export_csv on feat/new-search")
  expect row(tab, prices, with_commits)[1..]
    == ["413 min", "12 commits, Nov 30 – Dec 3", "Broke at ccc4f64, passed again at 8225dce"]
  expect row(tab, header, with_commits)[1..]
    == ["64 min", "8 commits, Dec 2 – Dec 3", "Broke at 0e80e07, passed again at 8225dce"]

  for (number, saved) in [(prices, "209 min"), (header, "0 min")] {
    tab.click("Fix problem {number}")
    expect tab.texts(css(".savings strong")) == [saved]
    tab.click("Untick all")
  }

  tab.click("Evidence for problem {header}")
  expect tab.texts(css("dialog h2")) == ["orders/export_csv on feat/new-search"]
  expect tab.has_text(css("dialog hgroup"), "64 min lost on 8 commits.")
}

test "a bug's dates leave out a lone failure from ten weeks before" {
  tab = open_tab("/?history=2&order=cost")
  tab.click(css(".more"))
  expect tab.count(css(".problem")) == 33
  expect tab.texts(css(".tile strong")) == ["16,061 min", "11,057 min", "3,413 min", "1,591 min"]
  expect row(tab, 8, with_commits) == [
    "auth/reset_password on main",
    "575 min",
    "19 commits, Nov 30 – Dec 2",
    "Broke at c354438, passed again at 78adddd",
  ]
  expect row(tab, rank_of(tab, "auth/reset_password"), with_commits)[1..]
    == ["0 min", "1 commit, Sep 21", "Isolated commits"]
}

test "a filter doesn't change where a bug began or ended" {
  tab = open_tab("/?history=2&days=92-92&only=delta&order=cost")
  expect row(tab, 2, with_commits) == [
    "auth/reset_password on main",
    "16 min",
    "2 commits, Dec 1",
    "Broke at c354438, passed again at 78adddd",
  ]
}

test "ticking a stretch leaves its test's isolated commits unticked, even after a reload" {
  tab = open_tab("/?history=2&order=cost")
  tab.click(css(".more"))
  expect row(tab, 13, with_commits)[..2] == ["ui/date_picker on release", "379 min"]
  expect row(tab, 18, with_commits)
    == ["ui/date_picker", "21 min", "1 commit, Nov 1", "Isolated commits"]

  tab.click("Fix problem 13")
  for _ in 0..2 {
    expect tab.texts(css(".savings strong")) == ["411 min"]
    expect tab.is_checked("Fix problem 13") and not tab.is_checked("Fix problem 18")
    tab.reload()
    tab.click(css(".more"))
  }
}

test "clicking a stretch chooses its class and its tests, but not its branch or dates" {
  tab = open_tab("/?history=2&order=cost")
  tab.click("auth/reset_password on main")
  expect tab.address() == "/?history=2&days=0-111&only=breakage.reset_password&order=cost"
  expect tab.texts(css(".problem .title")) == ["auth/reset_password on main", "auth/reset_password"]
}

test "with one test chosen, a problem still names all that its Fix covers" {
  tab = open_tab("/?history=2&only=facets")
  expect row(tab, 1, with_commits)[..2] == ["3 search tests", "1,349 min"]
  expect row(tab, 1, with_commits)[2].starts_with("190 commits, ")
  expect tab.texts(css(".problem:first-child .members"))
    == ["autocomplete (hidden) + facets + reindex (hidden)"]

  tab.click("Fix problem 1")
  expect tab.texts(css(".savings strong")) == ["1,226 min"]

  // A click only narrows the board, so it doesn't bring the hidden tests back.
  tab.click(css(".problem:first-child .title"))
  expect tab.address() == "/?history=2&days=0-111&only=unreliable.facets"
}

test "two bugs at once can join unrelated tests into one unreliable problem" {
  tab = open_tab("/?history=90")
  tab.click(css(".section-quiet .fold"))
  expect row(tab, 9) == ["4 db, orders, and shipping tests", "526 min", "Last failed Dec 9"]
  expect row(tab, 9, ".kind, .members")
    == ["Unreliable test", "migrations + cancel + labels + rates"]
}

test "every title and its minutes fit in their row, on a phone and a laptop" {
  set_time_limit(120s)
  tab = open_tab("/?history={each(11, 157)}&order=cost")
  tab.click(css(".more"))
  for width in [360, 1400] {
    tab.resize(width, 900)
    titles = tab.bounding_boxes(css(".problem .title"))
    figures = tab.bounding_boxes(css(".problem strong"))
    for place, box in tab.bounding_boxes(css(".problem")) {
      expect titles[place].x + titles[place].width <= figures[place].x
      expect figures[place].x + figures[place].width <= box.x + box.width
    }
  }
}
