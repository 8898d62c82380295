// The panel in which the history is explored.
import ../board
import ./chart { Chart }
import ./filter_bar { FilterBar }
import ./pointing { ExactTaps }
import ./run_grid { RunGrid }
import ./scroll_anchoring
import ./timeline { Timeline }

pub view BuildsPanel() {
  <section
    class="panel builds"
    aria-label="Builds"
    on.pointerdown={scroll_anchoring.hold_builds_still()}
  >
    <FilterBar/>
    <Timeline/>
    if board.columns.is_empty() {
      <p class="empty">"No runs match these filters. Try more days, or remove a filter."</p>
    } else {
      <Chart/>
      <ExactTaps><RunGrid/></ExactTaps>
    }
  </section>
}
