// Explains how the board reaches its verdicts and its figures.
import widgets/dialog
import ../rules/bad_days { min_commits, min_tests }
import ../rules/cause { Cause }
import ../rules/columns { max_run_columns }
import ../rules/groups { min_shared_runs }
import ../rules/recovery { clean_runs_to_recover }
import ../rules/status { min_commits_to_judge, recent_days }
import ./cause_icon { CauseIcon }
import ./dialog_heading { DialogHeading }

pub view Help(on.close) {
  <dialog.Dialog class="help" aria-label="How it works" on.close={on.close()}>
    <DialogHeading title="How it works" on.close={on.close()}>
      "Each failure is classed once, from the whole history. Filters only hide things."
    </DialogHeading>
    <dl>
      for cause in Cause.all {
        <dt><CauseIcon cause={cause}/>{cause.label}</dt>
        <dd><Definition cause={cause}/></dd>
      }
      <dt>"Lost minutes"</dt>
      <dd>
        "The wait for a rerun, and the time that it runs. They count once, and are shared among the "
        "failures in the run before. A commit's first run is never lost time."
      </dd>
      <dt>"Groups"</dt>
      <dd>
        "Two tests are grouped if both failed in at least {min_shared_runs} runs, and in at least "
        "half of the runs in which either did. Failures that a machine caused don't count, and it's "
        "enough if this is true of their unreliable failures alone."
      </dd>
      <dt>"Stretches"</dt>
      <dd>
        "A stretch is two or more commits in a row on one branch, on each of which a test was a real "
        "breakage. Other branches and idle days don't interrupt it. Stretches with the same branch, "
        "first commit and last commit are one problem, which says where it broke and where it "
        "passed again. A group's other real breakages are one problem, marked “Isolated commits”."
      </dd>
      <dt>"Statuses"</dt>
      <dd><Statuses/></dd>
      <dt>"Recent minutes"</dt>
      <dd>
        "Those showing from {recent_days - 1} days before the last chosen day, or from the first "
        "chosen day if that's later. “Still going on” has stretches first and then the rest, "
        "“Isolated commits” among them, each by recent minutes. The second saving counts only those "
        "minutes, and only the ongoing fixes."
      </dd>
      <dt>"Fixes"</dt>
      <dd>
        "A rerun is only saved if an earlier run would have passed completely. So a fix can save "
        "more or less than its problem's share. It covers every test that its problem names, even one "
        "that's marked “(hidden)” because the filters hide its failures."
      </dd>
      <dt>"The grid"</dt>
      <dd>
        "A stronger color means that more of the day's runs failed. Narrow it to {max_run_columns} "
        "runs, and each gets its own column. The left and right arrow keys step through a row's "
        "failures, or with Shift through all of its cells, and Enter opens a failure's evidence."
      </dd>
    </dl>
  </dialog.Dialog>
}

view Statuses() {
  "A problem's status is a guess, as of the end of the last chosen day. It's judged from all runs up "
  "to then, hidden or not, so move that day to replay the past. Stretches and groups still come from "
  "the whole history, so a past day is judged with hindsight."
  <ul>
    <li>
      "An unreliable problem is too rare to judge if it has failed on fewer than "
      "{min_commits_to_judge} commits. Otherwise it's still going on if it failed on that day or the "
      "{recent_days - 1} before, and else it has gone quiet."
    </li>
    <li>
      "A real breakage is still going on while one of its failures is on a branch's latest commit, "
      "on however few commits. After that, an “Isolated commits” problem is too rare to judge if it "
      "has failed on fewer than {min_commits_to_judge} commits, and any other has gone quiet."
    </li>
    <li>
      "A bad machine is still going on until, after that problem's last failure, it has had "
      "{clean_runs_to_recover} runs in a row in which no test failed."
    </li>
  </ul>
}

view Definition(cause: Cause) {
  match cause {
    :unreliable => "The test both passed and failed on the same commit, and no bad machine explains it."
    :breakage => "The test failed on every run of the commit, even if there was only one."
    :bad_machine => {
      "The test passed on another machine, and this one was having a bad day. That means other "
      "machines contradicted it on at least {min_commits} commits and {min_tests} different tests, "
      "and on at least half of the commits that it ran that day."
    }
  }
}
