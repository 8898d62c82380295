// The problems in one list, by cost. Only the first few show until someone asks for more.
import ../board
import ./problem_rows { ProblemRows }

const short_list = 8

// This outlasts the view, which goes in the other order, or when a filter leaves no problems.
var shows_all = false

pub view CostliestFirst() {
  <ProblemRows
    problems={if @shows_all { board.problems } else { board.problems.first_items(short_list) }}
  />
  if board.problems.size > short_list {
    <button class="ghost small more" on.click={@shows_all = not @shows_all}>
      if @shows_all { "Show fewer" } else { "Show {board.problems.size - short_list} more" }
    </button>
  }
}
