// The pass-and-fail grid, with a part each for the tests, the machines and the branches.
import ../board
import ../rules/cause { Cause }
import ../rules/filter { Filter, allows }
import ../rules/project { Branch, Machine }
import ./strip { Strip }

pub view RunGrid() {
  <div class="run-grid">
    <GridPart
      title="Tests"
      hint="Click a name to filter, or a failure for its evidence."
      widened={Filter { ..board.filter, tests: [] }}
    >
      for place, group in board.test_groups key place {
        shown = group.filter(test => allows(board.filter.tests, test))
        <div class.group={shown.size > 1}>
          for test in shown { <Strip choice={:test(test)}/> }
        </div>
      }
    </GridPart>
    <GridPart title="Machines" widened={Filter { ..board.filter, machines: [] }}>
      for machine in Machine.all if allows(board.filter.machines, machine) {
        <Strip choice={:machine(machine)}/>
      }
    </GridPart>
    <GridPart title="Branches" widened={Filter { ..board.filter, branches: [] }}>
      for branch in Branch.all if allows(board.filter.branches, branch) {
        <Strip choice={:branch(branch)}/>
      }
    </GridPart>
    <ul class="legend">
      <li class="pass">
        if board.filter.tests.is_empty() { "Passed" } else { "Chosen tests passed" }
      </li>
      for cause in Cause.all { <li class="cause-{cause.name}">{cause.label}</li> }
      if not board.filter.causes.is_empty() {
        <li class="other-cause">"Failed for another cause"</li>
      }
      <li class="bracket">"Keep failing together"</li>
    </ul>
  </div>
}

// `widened` is the board's filter with all of this part's rows let through.
view GridPart(title: Str, widened: Filter, hint: Str = "", children: view()) {
  <div class="grid-part">
    <header>
      <h3>{title}</h3>
      if widened != board.filter {
        <button class="link" on.click={board.show(widened)}>
          "Show all {title.lower_ascii()}"
        </button>
      }
      <small class="muted">{hint}</small>
    </header>
    children()
  </div>
}
