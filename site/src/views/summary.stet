// The minutes lost in all, and a card for each cause that also filters by it.
import ../board
import ../rules/cause { Cause }
import ../rules/filter { Filter, allows }
import ../rules/totals { Totals }
import ./cause_icon { CauseIcon }
import ./scales
import ./words

table meaning(cause: Cause) -> Str {
  :unreliable  => "Passed and failed on the same commit"
  :breakage    => "Never passed on the commit"
  :bad_machine => "Failed on a sick machine, passed on another"
}

// A cause that's hidden keeps its figure, since "0 min" would say that it cost nothing.
live any_cause = Totals(Filter { ..board.filter, causes: [] }.failures(board.ledger))

pub view Summary() {
  <section class="summary" aria-label="Summary">
    <div class="tile total">
      <span class="name">"Lost to reruns"</span>
      <span class="figure">
        <strong>{words.minutes(board.totals.minutes)}</strong>
        <span>"{(F64(board.totals.minutes) / 60.0).to_fixed(1)} hours"</span>
      </span>
      <small>
        "{words.minutes(board.totals.waiting)} waiting, "
        "{words.minutes(board.totals.rerunning)} rerunning"
      </small>
    </div>
    for cause in Cause.all { <CauseCard cause={cause}/> }
  </section>
}

view CauseCard(cause: Cause) {
  live lost = @any_cause.lost_to(cause)

  <button
    class="plain tile cause-{cause.name}"
    class.left-out={not allows(board.filter.causes, cause)}
    aria-pressed={board.chosen.has(:cause(cause))}
    on.click={board.toggle(:cause(cause))}
  >
    <span class="name"><CauseIcon cause={cause}/>{cause.plural}</span>
    <span class="figure">
      <strong>{words.minutes(@lost)}</strong>
      <span>"{@any_cause.percent(cause)}%"</span>
    </span>
    <small>{meaning(cause)}</small>
    <span class="level" style.width="{scales.percent_of(@lost, @any_cause.minutes)}%"></span>
  </button>
}
