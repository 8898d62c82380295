// What's said of one cell of the grid, in its tooltip and above its evidence.
import ../board
import ../rules/choice { Choice }
import ../rules/grid { Row }
import ./words

pub fn tip(choice: Choice, row: Row, place: Int) -> Text {
  "{heading(choice, place)}: {outcome(row, place)}"
}

pub fn heading(choice: Choice, place: Int) -> Text {
  column = board.columns.get(place) else return ""

  // A machine or a branch may pass the chosen tests in a run that failed.
  is_partial = choice is not :test(_) and not board.filter.tests.is_empty()
  scope = if is_partial { " (chosen tests only)" } else { "" }
  "{choice.label()}{scope}, {words.column(column, board.ledger.commits)}"
}

fn outcome(row: Row, place: Int) -> Text {
  if row.passed.has(place) { return "passed" }

  cell = row.failed.first_where(it => it.place == place) else return "no runs"
  causes = cell.causes.map(cause => cause.label.lower_ascii()).join(", ")
  how_often = if cell.runs == 1 { "" } else { " {cell.failed_runs} of {cell.runs} runs" }
  "failed{how_often} ({if causes.is_empty() { "another cause" } else { causes }})"
}
