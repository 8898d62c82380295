// The panel in which the history is explored.
import browser
import ../board
import ./chart { Chart }
import ./exact_taps { ExactTaps }
import ./filter_bar { FilterBar }
import ./run_grid { RunGrid }
import ./timeline { Timeline }

// A mouse takes the focus from the list of problems, but a dragging finger doesn't. On a phone, the
// browser would then hold that list still as it grew, and push this panel from under the finger.
fn leave_problems() {
  if document.query_selector(".problems :focus")?.as<HTMLElement>() is some(focused) {
    focused.blur()
  }
}

pub view BuildsPanel() {
  <section class="panel builds" aria-label="Builds" on.pointerdown={leave_problems()}>
    <FilterBar/>
    <Timeline/>
    if board.columns.is_empty() {
      <p class="empty">"No runs match these filters. Try more days, or remove a filter."</p>
    } else {
      <Chart/>
      <ExactTaps><RunGrid/></ExactTaps>
    }
  </section>
}
