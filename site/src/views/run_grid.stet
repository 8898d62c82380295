// The pass-and-fail grid. Each row's name is a button that filters the board.
import ../board
import ../rules/cause { Cause }
import ../rules/choice { Choice }
import ../rules/filter { Filter, allows }
import ../rules/grid { Cell, row_for }
import ../rules/project { Branch, Machine }
import ./words

pub view RunGrid() {
  <div class="run-grid">
    <Section title="Tests" widened={Filter { ..board.filter, tests: [] }}>
      for place, group in board.test_groups key place {
        <div class.group={group.size > 1}>
          for test in group if allows(board.filter.tests, test) { <Strip choice={:test(test)}/> }
        </div>
      }
    </Section>
    <Section title="Machines" widened={Filter { ..board.filter, machines: [] }}>
      for machine in Machine.all if allows(board.filter.machines, machine) {
        <Strip choice={:machine(machine)}/>
      }
    </Section>
    <Section title="Branches" widened={Filter { ..board.filter, branches: [] }}>
      for branch in Branch.all if allows(board.filter.branches, branch) {
        <Strip choice={:branch(branch)}/>
      }
    </Section>
    <ul class="legend">
      <li class="pass">"Passed"</li>
      for cause in Cause.all { <li class="cause-{cause.name}">{cause.label}</li> }
      if not board.filter.causes.is_empty() { <li class="other">"Failed for another cause"</li> }
      <li class="bracket">"Keep failing together"</li>
    </ul>
  </div>
}

// `widened` is the board's filter with all of this section's rows let through.
view Section(title: Str, widened: Filter, children: view()) {
  <div class="section">
    <header>
      <h3>{title}</h3>
      if widened != board.filter {
        <button class="link" on.click={board.show(widened)}>
          "Show all {title.lower_ascii()}"
        </button>
      }
    </header>
    children()
  </div>
}

view Strip(choice: Choice) {
  live row = row_for(choice, board.columns)
  live is_chosen = board.chosen.has(choice)
  live passes = @row.passed.map(place => "M{place}.08 0h.84v1h-.84z").join("")

  <div class="strip" class.chosen={@is_chosen} role="group" aria-label="{choice.label()} runs">
    <button class="plain name" aria-pressed={@is_chosen} on.click={board.toggle(choice)}>
      {choice.label()}
    </button>
    <div class="cells">
      // Most cells are passes, so one path draws them all.
      <svg viewBox="0 0 {board.columns.size} 1" preserveAspectRatio="none" aria-hidden="true">
        <path d={@passes}/>
      </svg>
      for cell in @row.failed { <FailedCell choice={choice} cell={cell}/> }
    </div>
    <span class="lost" class.muted={@row.minutes == 0}>{words.minutes(@row.minutes)}</span>
  </div>
}

view FailedCell(choice: Choice, cell: Cell) {
  live tip = describe(choice, cell)

  <span
    class="cell"
    role="img"
    aria-label={@tip}
    data-tip={@tip}
    style.left="{words.share(cell.place, board.columns.size)}%"
    style.width="{words.share(1, board.columns.size)}%"
    style.opacity="{strength(choice, cell)}"
  >
    for cause in cell.causes { <i class="cause-{cause.name}"></i> }
    if cell.causes.is_empty() { <i class="other"></i> }
  </span>
}

// The more of a cell's runs failed, the stronger its color. A branch or a machine collects every
// test's failures, so it takes more of them to stand out.
fn strength(choice: Choice, cell: Cell) -> F64 {
  failed = words.share(cell.failed_runs, cell.runs) / 100.0
  min(1.0, if choice is :test(_) { 0.5 + 2.0 * failed } else { 0.2 + failed })
}

fn describe(choice: Choice, cell: Cell) -> Text {
  column = board.columns[cell.place]
  when = words.column(column, board.ledger.commits)
  outcome = if column.is_one_run {
    "failed"
  } else {
    "failed {cell.failed_runs} of {cell.runs.with_noun("run", "runs")}"
  }

  causes = cell.causes.map(cause => cause.label.lower_ascii()).join(", ")
  "{choice.label()}, {when}: {outcome} ({if causes.is_empty() { "another cause" } else { causes }})"
}
