import icons { Icon }
import ../board
import ../plan
import ./words

pub view Savings() {
  <div class="savings" class.active={not plan.fixed.is_empty()}>
    <Icon name={icons.wrench}/>
    <p role="status">
      if plan.fixed.is_empty() {
        "Tick “Fix” on a problem to see how much of this time the team would have kept."
      } else {
        "Fixing {plan.fixed.size.with_noun("problem", "problems")} would have saved "
        <strong>{words.minutes(plan.saved)}</strong>
        ", or {words.percent(plan.saved, board.totals.minutes)} of those shown. "
        <span class="recent">
          if plan.fixed_ongoing.is_empty() {
            "None of them is still going on."
          } else {
            "Since {words.date(board.since)}, the ongoing ones would have saved "
            <b>{words.minutes(plan.saved_recently)}</b>
            "."
          }
        </span>
      }
    </p>
    if not plan.fixed.is_empty() {
      <button class="link" on.click={plan.clear()}>"Untick all"</button>
    }
  </div>
}
