// A numbered list of problems, and what each one's row says.
import ../board
import ../plan
import ../rules/problems { Problem }
import ../rules/totals { Totals }
import ./cause_icon { CauseIcon }
import ./evidence_sheet { show_evidence }
import ./scales
import ./status_line { StatusLine }
import ./words

pub view ProblemRows(problems: [Problem], first_place: Int = 0) {
  <ol start={first_place + 1}>
    for place, problem in problems key problem.suspect {
      <ProblemRow place={first_place + place} problem={problem}/>
    }
  </ol>
}

view ProblemRow(place: Int, problem: Problem) {
  live totals = Totals(problem.failures)
  live cause = problem.suspect.cause()
  live title = words.title(problem.suspect, board.roster)
  live worst = board.problems.first()?.minutes() else 0

  <li class="problem cause-{@cause.name}">
    <span class="rank">"{place + 1}"</span>
    <div class="heading">
      <button class="plain title" on.click={board.show(problem.singled_out(board.filter))}>
        {@title}
      </button>
      <strong>{words.minutes(@totals.minutes)}</strong>
    </div>
    <StatusLine problem={problem}/>
    <p class="facts">
      <span class="kind"><CauseIcon cause={@cause}/>{@cause.label}</span>
      if problem.days() is some(days) {
        <span class="reach">
          "{problem.commit_count().with_noun("commit", "commits")}, {words.dates(days)}"
        </span>
      }
    </p>
    if @cause != :bad_machine { <Members problem={problem}/> }
    if words.origin(problem.suspect, board.ledger.commits) is some(origin) {
      <p class="origin">{origin}</p>
    }
    <div class="meter" aria-hidden="true">
      <i class="waiting" style.width="{scales.percent_of(@totals.waiting, @worst)}%"></i>
      <i style.width="{scales.percent_of(@totals.rerunning, @worst)}%"></i>
    </div>
    <div class="foot">
      <span class="split-up">
        "{@totals.waiting.with_commas()} waiting, {@totals.rerunning.with_commas()} rerunning"
      </span>
      <button
        class="link show-evidence"
        aria-label="Evidence for problem {place + 1}"
        on.click={show_evidence(@title, problem.failures)}
      >
        "Evidence"
      </button>
      <label class="fix">
        <input
          type="checkbox"
          aria-label="Fix problem {place + 1}"
          checked={plan.fixed.has(problem.suspect)}
          on.change={plan.set_fixed(problem.suspect, checked)}
        />
        "Fix"
      </label>
    </div>
  </li>
}

// The problem's tests, unless there's only the one that its title names.
view Members(problem: Problem) {
  live tests = board.roster.tests(problem.suspect)
  live shown = problem.shown_tests()

  if @tests.size > 1 {
    <p class="members">
      for place, test in @tests key test {
        if place > 0 { " + " }
        if @shown.has(test) {
          {test.name}
        } else {
          <span class="dimmed">"{test.name} (hidden)"</span>
        }
      }
    </p>
  }
}
