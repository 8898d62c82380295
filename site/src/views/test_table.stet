// The figures for each test that failed, in a table to sort.
import fields
import extra/data_table { Query, column }
import ../board
import ../rules/ledger { Failure }
import ../rules/project { Test }
import ../rules/totals { Totals }

pub data Tally {
  test: Test,
  name: Text,
  unreliable: Int,
  breakage: Int,
  bad_machine: Int,
  waiting: Int,
  rerunning: Int,
  minutes: Int,
}

pub Tally is fields.Fields

live tallies =
  board.failures.group_by(failure => failure.test).map((test, failures) => tally(test, failures))

fn tally(test: Test, failures: [Failure]) -> Tally {
  totals = Totals(failures)
  Tally {
    test,
    name: test.label(),
    unreliable: failures.count(failure => failure.cause == :unreliable),
    breakage: failures.count(failure => failure.cause == :breakage),
    bad_machine: failures.count(failure => failure.cause == :bad_machine),
    waiting: totals.waiting,
    rerunning: totals.rerunning,
    minutes: totals.minutes,
  }
}

pub view TestTable() {
  var query = Query { page_size: 10 }
  live columns = [
    column("name", "Test"),
    column("unreliable", "Unreliable failures"),
    column("breakage", "Real failures"),
    column("bad_machine", "Machine failures"),
    column("waiting", "Minutes waiting"),
    column("rerunning", "Minutes rerunning"),
    column("minutes", "Minutes lost"),
  ]
  live table = data_table.table(
    @tallies,
    row => row.name,
    @columns,
    @query,
    default_sort: "-minutes",
    on.query: @query = value,
  )

  task return_to_first_page {
    restart on board.seed, board.filter

    @query.page = 1
  }

  <section class="panel test-table" aria-label="Test by test">
    <h2>"Test by test"</h2>
    <data_table.Table
      table={@table}
      label="Tests that failed"
      empty="No test failed here."
      cards={false}
      class="pin-first"
    >
      view cell(row, field) {
        match field {
          "name" => <TestButton test={row.test}/>
          "waiting" => "{row.waiting.with_commas()}"
          "rerunning" => "{row.rerunning.with_commas()}"
          "minutes" => <strong>{row.minutes.with_commas()}</strong>
          else => "{@table.cell_text(row, field)}"
        }
      }
    </data_table.Table>
    <data_table.Footer table={@table}/>
  </section>
}

view TestButton(test: Test) {
  <button
    class="link"
    aria-label="Filter by {test.label()}"
    aria-pressed={board.chosen.has(:test(test))}
    on.click={board.toggle(:test(test))}
  >
    {test.label()}
  </button>
}
