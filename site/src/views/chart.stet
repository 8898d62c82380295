// The chart of lost minutes, with a stacked bar for each of the board's columns.
import ../board
import ../plan
import ../rules/cause { Cause }
import ../rules/columns { Column }
import ../rules/filter { Span }
import ../rules/ledger { lost_minutes }
import ../rules/totals { Totals }
import ./brush { Brush, Stroke }
import ./date_axis { DateAxis }
import ./scales
import ./words

table Split   | label: Str {
  by_cause    | "Cause"
  by_activity | "Wait / rerun"
}

var split = Split.by_cause

live top = scales.round_top(board.columns.map(column => lost_minutes(column.failures)).max() else 0)

pub view Chart() {
  <div class="chart">
    <ChartKey/>
    <div class="plot">
      <Brush count={board.columns.size} is_marked={true} on.pick={zoom(value)}>
        <div class="bars">
          for place, column in board.columns key place { <Bar column={column}/> }
        </div>
      </Brush>
      <DateAxis days={board.columns.map(column => column.day)}/>
    </div>
    <div class="scale" aria-hidden="true">
      for mark in [@top, @top / 2, 0] { <span>{words.minutes(mark)}</span> }
    </div>
  </div>
}

fn zoom(stroke: Stroke) {
  board.show_days(Span.between(board.columns[stroke.from].day, board.columns[stroke.to].day))
}

view ChartKey() {
  live unit = if board.columns.any(column => column.is_one_run) { "run" } else { "day" }

  <div class="chart-key">
    <h2>"Minutes lost per {@unit}"</h2>
    <div class="segmented" role="group" aria-label="Color the bars by">
      for choice in Split.all {
        <button class="small" aria-pressed={choice == @split} on.click={@split = choice}>
          {choice.label}
        </button>
      }
    </div>
    <ul class="legend">
      match @split {
        :by_cause => for cause in Cause.all { <li class="cause-{cause.name}">{cause.label}</li> }
        :by_activity => {
          <li class="waiting">"Waiting"</li>
          <li class="rerunning">"Rerunning"</li>
        }
      }
      if not plan.fixed.is_empty() { <li class="saved">"Saved by your fixes"</li> }
    </ul>
  </div>
}

view Bar(column: Column) {
  live lost = lost_minutes(column.failures)
  live left = Totals(column.failures.filter(failure => not plan.repairs.spares(failure)))
  live tip = "{words.column(column, board.ledger.commits)}: {words.minutes(@lost)} lost"

  <div class="bar" role="img" aria-label={@tip} data-tip={@tip}>
    match @split {
      :by_cause => for cause in Cause.all {
        <i
          class="cause-{cause.name}"
          style.height="{scales.percent_of(@left.lost_to(cause), @top)}%"
        ></i>
      }
      :by_activity => {
        <i class="waiting" style.height="{scales.percent_of(@left.waiting, @top)}%"></i>
        <i class="rerunning" style.height="{scales.percent_of(@left.rerunning, @top)}%"></i>
      }
    }
    <i class="saved" style.height="{scales.percent_of(@lost - @left.minutes, @top)}%"></i>
  </div>
}
