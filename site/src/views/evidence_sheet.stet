// A drawer that shows every run of the commits behind a cell or a problem.
import icons { Icon }
import locale
import router
import widgets/dialog
import ../board
import ../rules/evidence { Exhibit, exhibits }
import ../rules/history { Commit, Run }
import ../rules/ledger { Failure, lost_minutes }
import ./cause_icon { CauseIcon }
import ./dialog_heading { DialogHeading }
import ./words

const page_size = 10

data Inquiry { title: Text, minutes: Int, exhibits: List<Exhibit> }

var inquiry: Inquiry? = none

pub fn show_evidence(title: Str, failures: [Failure]) {
  if failures.is_empty() { return }
  @inquiry = Inquiry {
    title,
    minutes: lost_minutes(failures),
    exhibits: exhibits(failures, board.ledger),
  }
}

task close_when_board_changes {
  restart on router.url

  @inquiry = none
}

pub view EvidenceSheet() {
  if @inquiry is some(inquiry) {
    <dialog.Sheet side={:right} class="evidence" aria-label="Evidence" on.close={@inquiry = none}>
      <DialogHeading title={inquiry.title} on.close={@inquiry = none}>
        "{words.minutes(inquiry.minutes)} lost on {inquiry.exhibits.size.with_noun("commit", "commits")}. "
        "Every run is shown here, whatever the filters hide."
      </DialogHeading>
      <ExhibitList all={inquiry.exhibits}/>
    </dialog.Sheet>
  }
}

view ExhibitList(all: [Exhibit]) {
  var limit = page_size

  for exhibit in all.first_items(@limit) { <ExhibitCard exhibit={exhibit}/> }
  if all.size > @limit {
    <button on.click={@limit += page_size}>"Show more commits"</button>
  }
}

pub view ExhibitCard(exhibit: Exhibit) {
  live commit = exhibit.commit

  <article class="exhibit">
    <h3>{@commit.message}" "<code>{@commit.hash}</code></h3>
    <p class="muted byline">
      "{@commit.author} on {@commit.branch.label}, {words.date(@commit.day)}"
    </p>
    <ol>
      for attempt, run in @commit.runs key attempt {
        <RunStep exhibit={exhibit} attempt={attempt} run={run}/>
      }
    </ol>
    for cause, failures in exhibit.asked.group_by(failure => failure.cause) {
      <p class="verdict cause-{cause.name}">
        <CauseIcon cause={cause}/>
        <span><strong>"{cause.label}: "</strong>{reason(failures, @commit)}</span>
      </p>
    }
  </article>
}

view RunStep(exhibit: Exhibit, attempt: Int, run: Run) {
  <li class="run" class.passed={run.failed.is_empty()}>
    <Icon name={if run.failed.is_empty() { icons.circle_check } else { icons.circle_x }}/>
    <span class="what">
      "Run {attempt + 1} {if run.failed.is_empty() { "passed" } else { "failed" }} on {run.machine.name}"
    </span>
    <small class="muted">
      if attempt > 0 { "waited {run.waiting} min, ran {run.running} min" }
    </small>
    <div class="tests">
      for failure in exhibit.all if failure.at.attempt == attempt key failure.test {
        <span class="test cause-{failure.cause.name}" class.asked={exhibit.asked.has(failure)}>
          <CauseIcon cause={failure.cause}/>"{failure.test.name} {failure.minutes()} min"
        </span>
      }
    </div>
  </li>
}

// `failures` are all of one class, and in the order of their runs.
fn reason(failures: [Failure], commit: Commit) -> Text {
  match failures[0].cause {
    :unreliable => "the same code both failed and passed."
    :bad_machine => blame(Set.of(failures.map(failure => Text(failure.machine.name))).keys())
    :breakage if commit.runs.size == 1 => "nobody reran this commit, so the failure stands."
    :breakage => "it failed {commit.runs.size} times out of {commit.runs.size}."
  }
}

fn blame(machines: [Text]) -> Text {
  (verb, subject) = if machines.size == 1 { ("was", "it") } else { ("were", "each") }
  "{locale.list(machines)} {verb} having a bad day, and another machine passed what {subject} failed."
}
