import icons { Icon }
import site
import ./board
import ./rules/filter { all_days }
import ./views/answer_key { AnswerKey }
import ./views/builds_panel { BuildsPanel }
import ./views/evidence_sheet { EvidenceSheet }
import ./views/help { Help }
import ./views/pointing { FreshTooltips }
import ./views/problems_panel { ProblemsPanel }
import ./views/summary { Summary }
import ./views/test_table { TestTable }
import ./views/words

const config = site.Config { base: "./" }

view Page() {
  <main class="board">
    <Masthead/>
    <Summary/>
    <div class="workbench">
      <BuildsPanel/>
      <ProblemsPanel/>
    </div>
    <TestTable/>
    <EvidenceSheet/>
    <FreshTooltips/>
  </main>
}

view Masthead() {
  var shows_help = false
  var shows_answers = false
  live commits = board.ledger.commits.size.with_commas()
  live runs = board.ledger.commits.sum(commit => Int(commit.runs.size)).with_commas()

  <header class="masthead">
    <hgroup>
      <h1>"Build Health Board"</h1>
      <p>
        "Invented history #{board.seed}: {@commits} commits and {@runs} runs, {words.dates(all_days)}"
      </p>
    </hgroup>
    <div class="row">
      <button class="ghost" on.click={@shows_help = true}>
        <Icon name={icons.info}/>"How it works"
      </button>
      <button class="ghost" on.click={@shows_answers = true}>
        <Icon name={icons.key_round}/>"Answer key"
      </button>
      <button class="primary" on.click={board.invent_another()}>
        <Icon name={icons.shuffle}/>"New history"
      </button>
    </div>
  </header>
  if @shows_help { <Help on.close={@shows_help = false}/> }
  if @shows_answers { <AnswerKey on.close={@shows_answers = false}/> }
}
