// Reveals the faults that the history was invented from, and how well the board did on each.
import fields
import extra/data_table { column }
import widgets/dialog
import ../board
import ../invent/marking { Mark, mark }
import ../rules/cause { Cause }
import ./cause_icon { CauseIcon }
import ./dialog_heading { DialogHeading }
import ./words

pub data Answer { story: Text, place: Text, cause: Cause, dates: Text, right: Int, failures: Int }
pub Answer is fields.Fields

pub view AnswerKey(on.close) {
  live answers = mark(board.invention, board.ledger.failures).map(answer_for)
  live right = @answers.sum(answer => answer.right)
  live columns = [
    column("story", "What really happened"),
    column("cause", "Kind"),
    column("dates", "When", sortable: false),
    column("right", "Failures classed right"),
  ]
  live table = data_table.table(@answers, answer => answer.story, @columns)

  <dialog.Dialog class="answer-key" aria-label="Answer key" on.close={on.close()}>
    <DialogHeading title="Answer key" on.close={on.close()}>
      "This history was invented from the faults below. The board sees only the runs, and classed "
      <strong>{words.percent(@right, board.ledger.failures.size)}</strong>
      " of the failures correctly."
    </DialogHeading>
    <data_table.Table table={@table} label="Planted faults" cell={AnswerCell}/>
  </dialog.Dialog>
}

view AnswerCell(answer: Answer, field: Text) {
  match field {
    "story" => <div>{answer.story}<small class="muted place">{answer.place}</small></div>
    "cause" => <span class="kind"><CauseIcon cause={answer.cause}/>{answer.cause.label}</span>
    "dates" => "{answer.dates}"
    else => "{answer.right} of {answer.failures}"
  }
}

fn answer_for(marked: Mark) -> Answer {
  fault = marked.fault
  tests = fault.tests.map(test => Text(test.name)).join(", ")
  place = match fault.cause {
    :unreliable => tests
    :breakage => "{tests} on {fault.branches[0].label}"
    :bad_machine => "on {fault.machines[0].name}"
  }

  Answer {
    story: fault.story,
    place,
    cause: fault.cause,
    dates: words.dates(fault.days),
    right: marked.right,
    failures: marked.failures,
  }
}
