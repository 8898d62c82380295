import test_tabs { BrowserTab, css, open_tab }
import ../model
import ../rules/cause { Cause }

with test_tabs

const facets = "[aria-label='search/facets runs']"

fn has_mark(tab: BrowserTab, path: Str, place: Int) -> Bool {
  target = css("{facets} {path}")
  tab.count(target) == 1 and (tab.attribute(target, "d") else "").contains("M{place}.")
}

test "a day is green, or has the color of each cause that the test failed for" {
  entries = model.entries().filter(it => it.test == :facets)
  tab = open_tab("/?days=14-41")
  for day in 14..42 {
    own = entries.filter(it => it.day == day)
    expect has_mark(tab, ".pass", day - 14) == own.is_empty()
    for cause in Cause.all {
      is_drawn = [1, 2, 3].any(it => has_mark(tab, ".cause-{cause.name}.strength-{it}", day - 14))
      expect is_drawn == own.any(it => it.cause == cause)
    }
  }
}
