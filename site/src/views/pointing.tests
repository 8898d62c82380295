// What a finger or a mouse gets from a point of the grid or the chart.
import test_tabs { BrowserTab, css, open_blank_tab }

with test_tabs

fn open_with_touch(address: Str, width: Int, height: Int) -> BrowserTab {
  tab = open_blank_tab()
  tab.add_touch_screen()
  tab.resize(width, height)
  tab.visit(address)
  tab
}

fn cells(label: Str) -> Text { css("[aria-label='{label} runs'] .cells") }

// The middle of a column, from the top left corner of its row's cells.
fn middle(tab: BrowserTab, label: Str, place: Int) -> (F64, F64) {
  box = tab.bounding_box(cells(label))
  (box.width * (F64(place) + 0.5) / F64(tab.count(css(".bar"))), box.height / 2.0)
}

fn tap_cell(tab: BrowserTab, label: Str, place: Int) {
  (x, y) = middle(tab, label, place)
  tab.finger_down(cells(label), x, y)
  tab.finger_up()
}

// The title and first sentence of the evidence, if that's open. It's left closed.
fn take_evidence(tab: BrowserTab) -> List<Text> {
  said = tab.texts(css("dialog hgroup > *")).map(text => Text(text.cut('.').0))
  if not said.is_empty() { tab.click("Close") }
  said
}

test "a tap beside the last one opens its own cell, on a phone and on a tablet" {
  set_time_limit(120s)
  (width, height) = each((390, 800), (820, 1180))
  tab = open_with_touch("/?history=2&days=0-27", width, height)
  address = tab.address()
  tap_cell(tab, "db/migrations", 22)
  expect take_evidence(tab) == ["db/migrations, Sep 22", "5 min lost on 1 commit"]
  tap_cell(tab, "db/migrations", 23)
  expect take_evidence(tab) == ["db/migrations, Sep 23", "159 min lost on 8 commits"]
  expect tab.address() == address
}

test "taps open cells that are far narrower than a finger, even at the start of a row" {
  set_time_limit(120s)
  tab = open_with_touch("/?history=2", 390, 800)
  tap_cell(tab, "chore/upgrades", 1)
  expect take_evidence(tab) == ["chore/upgrades, Sep 1", "24 min lost on 1 commit"]
  tap_cell(tab, "db/migrations", 22)
  expect take_evidence(tab) == ["db/migrations, Sep 22", "5 min lost on 1 commit"]
  tap_cell(tab, "db/migrations", 24)
  expect take_evidence(tab) == ["db/migrations, Sep 24", "179 min lost on 10 commits"]
}
