// The panel that lists the likely problems behind the failures that are showing.
import ../board
import ../rules/evidence { exhibits }
import ../rules/filter { Filter }
import ./costliest_first { CostliestFirst }
import ./evidence_sheet { ExhibitCard }
import ./ongoing_first { OngoingFirst }
import ./order_switch { OrderSwitch }
import ./savings { Savings }
import ./scroll_anchoring
import ./words

// A list as short as this leaves room for an example.
const few_problems = 3

pub view ProblemsPanel() {
  live widened = Filter { ..board.filter, tests: [], machines: [], causes: [] }

  fn widen() {
    scroll_anchoring.hold_problems_still()
    board.show(@widened)
  }

  <section class="panel problems" aria-label="Problems">
    <header>
      <h2>"Fix these first " <span class="as-of">"as of {words.date(board.as_of)}"</span></h2>
      if @widened != board.filter {
        <button class="link" on.click={widen()}>"Show all problems"</button>
      }
    </header>
    <OrderSwitch/>
    if board.problems.is_empty() {
      <p class="empty">"Nothing failed here, so there's nothing to fix."</p>
    } else {
      <Savings/>
      match board.order {
        :ongoing_first => <OngoingFirst/>
        :costliest_first => <CostliestFirst/>
      }
    }
    if board.problems.size <= few_problems { <CostliestCommit/> }
  </section>
}

view CostliestCommit() {
  live found = exhibits(board.failures, board.ledger)

  if @found.first() is some(exhibit) {
    <div class="example">
      <header><h2>"Costliest commit"</h2></header>
      <ExhibitCard exhibit={exhibit}/>
    </div>
  }
}
