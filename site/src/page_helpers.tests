// What the page tests share: ways to open the board, to point at it, and to read it back.
import test_tabs { BrowserTab, css, open_blank_tab, open_tab, role, wait }
import ./rules/history { day_count }

// Unless a size is given, the window is as large as `open_tab`'s.
pub fn open_with_touch(address: Str, width: Int = 1280, height: Int = 800) -> BrowserTab {
  tab = open_blank_tab()
  tab.add_touch_screen()
  tab.resize(width, height)
  tab.visit(address)
  tab
}

// This window has the tests' rows, and the first machines', in sight. Pointing at a row that isn't
// would scroll, which can take its tooltip away.
pub fn open_on_laptop(address: Str) -> BrowserTab {
  tab = open_tab(address)
  tab.resize(1440, 1000)
  tab
}

// The cells of the grid's row with this label.
pub fn cells(label: Str) -> Text { css("[aria-label='{label} runs'] .cells") }

// The middle of one of a target's `count` equal columns, from the target's top left corner.
pub fn middle(tab: BrowserTab, target: Str, column: Int, count: Int = day_count) -> (F64, F64) {
  box = tab.bounding_box(target)
  (box.width * (F64(column) + 0.5) / F64(count), box.height / 2.0)
}

pub fn point_at_column(tab: BrowserTab, target: Str, column: Int, count: Int = day_count) {
  (x, y) = middle(tab, target, column, count: count)
  tab.point_at(target, x, y)
}

// Clicks wherever the mouse is.
pub fn click_here(tab: BrowserTab) {
  tab.pointer_down()
  tab.pointer_up()
}

// The tooltips that are showing, once any has had time to appear.
pub fn tooltips(tab: BrowserTab) -> List<Text> {
  wait(1s)
  tab.texts(role(:tooltip))
}

// Some parts of a problem's row. Its rank is the number that it shows, whichever list it's in.
pub fn in_problem(rank: Int, parts: Str) -> Text {
  css(".problem:has([aria-label='Fix problem {rank}']) :is({parts})")
}

// What those parts say. Unless others are named, they're its title, minutes and status.
pub fn row(tab: BrowserTab, rank: Int, parts: Str = ".title, strong, .standing") -> List<Text> {
  tab.texts(in_problem(rank, parts))
}

// The headings of the sections that the list has under Ongoing first.
pub fn headings(tab: BrowserTab) -> List<Text> { tab.texts(css(".by-status h3")) }
