// The line of a problem's row that says whether it's still going on.
import ../board
import ../rules/problems { Problem }
import ./words

pub view StatusLine(problem: Problem) {
  live standing = board.standings.of(problem.suspect) else panic("a listed problem has failed")
  live recent =
    "{words.minutes(problem.minutes_since(board.since))} since {words.date(board.since)}"

  <p class="standing" class.ongoing={@standing.status == :ongoing}>
    match (@standing.status, problem.suspect.cause()) {
      (:ongoing, :unreliable) => "Still failing, {@recent}"
      (:ongoing, :breakage) => "Broken as of {words.date(board.as_of)}, {@recent}"
      (:ongoing, :bad_machine) => "Still sick, {@recent}"
      (:quiet, _) => "Last failed {words.date(@standing.last_failed)}"
      (:rare, _) => "Too rare to judge"
    }
  </p>
}
