// One row of the grid. Its name filters the board, and its cells are drawn as a few paths.
import ../board
import ../rules/choice { Choice }
import ../rules/grid { Row, row_for }
import ./pointing { PointableCells }
import ./shapes
import ./words

pub view Strip(choice: Choice) {
  live row = row_for(choice, board.columns)
  live count = board.columns.size
  live is_chosen = board.chosen.has(choice)

  <div class="strip" class.chosen={@is_chosen} role="group" aria-label="{choice.label()} runs">
    <button class="plain name" aria-pressed={@is_chosen} on.click={board.toggle(choice)}>
      {choice.label()}
    </button>
    <PointableCells choice={choice} row={@row} count={@count}>
      // A branch or a machine collects every test's failures, so it takes more to stand out.
      <Marks row={@row} count={@count} strong_percent={if choice is :test(_) { 16 } else { 70 }}/>
    </PointableCells>
    <span class="lost" class.muted={@row.minutes == 0}>{words.minutes(@row.minutes)}</span>
  </div>
}

view Marks(row: Row, count: Int, strong_percent: Int) {
  <svg viewBox="0 0 {count} 1" preserveAspectRatio="none" aria-hidden="true">
    <path class="pass" d={shapes.passes(row)}/>
    for ink, path in shapes.failures(row, strong_percent) {
      match ink.cause {
        some(cause) => <path class="cause-{cause.name} strength-{ink.strength}" d={path}/>
        none => <path class="other-cause strength-{ink.strength}" d={path}/>
      }
    }
  </svg>
}
