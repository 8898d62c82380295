// One row of the grid. Its name filters the board, and a cursor describes one cell at a time.
import ../board
import ../rules/choice { Choice }
import ../rules/grid { Row, failures_in, row_for }
import ./brush { column_at }
import ./evidence_sheet { show_evidence }
import ./shapes
import ./words

pub view Strip(choice: Choice) {
  live row = row_for(choice, board.columns)
  live is_chosen = board.chosen.has(choice)

  <div class="strip" class.chosen={@is_chosen} role="group" aria-label="{choice.label()} runs">
    <button class="plain name" aria-pressed={@is_chosen} on.click={board.toggle(choice)}>
      {choice.label()}
    </button>
    <Cells choice={choice} row={@row} count={board.columns.size}/>
    <span class="lost" class.muted={@row.minutes == 0}>{words.minutes(@row.minutes)}</span>
  </div>
}

view Cells(choice: Choice, row: Row, count: Int) {
  var pointed = 0
  var jumps = 0
  var has_mouse = false

  // The columns may have become fewer since the cursor was put there.
  live place = min(@pointed, count - 1)
  live tip = "{heading(choice, @place)}: {outcome(row, @place)}"
  live id: HtmlName = "cursor-{choice.id()}"

  // A finger is left to ExactTaps, which plays a tap as a mouse's click.
  fn follow_mouse(event: PointerEvent) {
    if event.touch { return }
    @pointed = column_at(event, count)
    @has_mouse = true
  }

  fn follow_key(event: KeyEvent) {
    // The browser has these for Back and Forward.
    if event.alt or event.meta or event.ctrl { return }

    next: Int? = match event.key {
      "ArrowLeft" if event.shift => max(@place - 1, 0)
      "ArrowRight" if event.shift => min(@place + 1, count - 1)
      "ArrowLeft" => row.failed.last_where(cell => cell.place < @place)?.place
      "ArrowRight" => row.failed.first_where(cell => cell.place > @place)?.place
      else => return
    }

    event.prevent_default()
    @pointed = next else return
    @jumps += 1
    Window.focus(@id)
  }

  fn open_cell() {
    column = board.columns[@place]
    show_evidence(heading(choice, @place), failures_in(choice, column))
  }

  <div
    class="cells"
    role="presentation"
    on.click={open_cell()}
    on.pointermove={follow_mouse(event)}
    on.pointerup={follow_mouse(event)}
    on.pointerleave={@has_mouse = false}
  >
    // A branch or a machine collects every test's failures, so it takes more to stand out.
    <Marks row={row} count={count} strong_percent={if choice is :test(_) { 16 } else { 70 }}/>
    // Only a new element gets a new tooltip. So a key replaces the button, but the mouse replaces
    // just what's inside it, which leaves the focus where it was.
    <button
      key={@jumps}
      id={@id}
      class="plain cursor"
      class.idle={not row.failed.any(cell => cell.place == @place)}
      aria-label={@tip}
      data-tip={@tip}
      style.left="{words.share(@place, count)}%"
      style.width="{words.share(1, count)}%"
      on.keydown={follow_key(event)}
    >
      if @has_mouse { <span key={@place} data-tip={@tip}></span> }
    </button>
  </div>
}

view Marks(row: Row, count: Int, strong_percent: Int) {
  <svg viewBox="0 0 {count} 1" preserveAspectRatio="none" aria-hidden="true">
    <path class="pass" d={shapes.passes(row)}/>
    for ink, path in shapes.failures(row, strong_percent) {
      match ink.cause {
        some(cause) => <path class="cause-{cause.name} strength-{ink.strength}" d={path}/>
        none => <path class="other-cause strength-{ink.strength}" d={path}/>
      }
    }
  </svg>
}

fn heading(choice: Choice, place: Int) -> Text {
  column = board.columns.get(place) else return ""

  // A machine or a branch may pass the chosen tests in a run that failed.
  is_partial = choice is not :test(_) and not board.filter.tests.is_empty()
  scope = if is_partial { " (chosen tests only)" } else { "" }
  "{choice.label()}{scope}, {words.column(column, board.ledger.commits)}"
}

fn outcome(row: Row, place: Int) -> Text {
  if row.passed.has(place) { return "passed" }

  cell = row.failed.first_where(it => it.place == place) else return "no runs"
  causes = cell.causes.map(cause => cause.label.lower_ascii()).join(", ")
  how_often = if cell.runs == 1 { "" } else { " {cell.failed_runs} of {cell.runs} runs" }
  "failed{how_often} ({if causes.is_empty() { "another cause" } else { causes }})"
}
