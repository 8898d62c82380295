import test_tabs { css, open_tab }
import ../model
import ../page_helpers { cells, click_here, open_on_laptop, point_at_column, tooltips }
import ../rules/project { Branch, Machine }

with test_tabs

test "choosing a test doesn't make a machine's failed run a pass" {
  cursor = css("#cursor-atlas")
  tab = open_tab("/?days=8-8")
  tab.press_in(cursor, "right")
  expect tab.name_of(cursor) == "atlas, Sep 8, run 1 of commit 143613d: failed (unreliable test)"
  expect tab.texts(css(".legend .pass")) == ["Passed"]

  tab.click(css(".strip .name", text: "media/upload"))
  expect tab.name_of(cursor) == "atlas (chosen tests only), Sep 8, run 1 of commit 143613d: passed"
  expect tab.texts(css(".legend .pass")) == ["Chosen tests passed"]
}

test "with a class chosen, a cell counts that class's runs, or the others' if it has none" {
  (class, tip, evidence) = each(
    ("breakage", "failed 2 of 13 runs (real breakage)", "0 min lost on 2 commits."),
    ("unreliable", "failed 12 of 13 runs (another cause)", "247 min lost on 11 commits."),
  )

  tab = open_on_laptop("/?history=2&only={class}")
  point_at_column(tab, cells("birch"), 21)
  expect tooltips(tab) == ["birch, Sep 21: {tip}"]
  click_here(tab)
  expect tab.texts(css("dialog hgroup p"))[0].starts_with(evidence)
}

test "under any filter, a plain pass means that nothing failed in the cell's runs" {
  set_time_limit(120s)
  only = each("", "breakage", "upload", "facets.login.unreliable", "rates.bad_machine")
  entries = model.entries()
  names = Machine.all.map(it => Text(it.name)) + Branch.all.map(it => Text(it.name))
  tab = open_tab("/?only={only}")
  for day in 1..100 by 11 {
    tab.type("First day", "{day}")
    for name in names {
      said = tab.name_of(css("#cursor-{name}"))
      if said.ends_with(": passed") and not said.contains("chosen tests only") {
        own = entries.filter(it => it.machine.name == name or it.branch.name == name)
        expect own.count(it => it.day == day) == 0
      }
    }
  }
}
