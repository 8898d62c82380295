// The likely problems behind the failures that are showing.
import icons { Icon }
import ../address { Order }
import ../board
import ../rules/evidence { exhibits }
import ../rules/filter { Filter }
import ../rules/sections { Section }
import ../rules/status { Status }
import ./evidence_sheet { ExhibitCard }
import ./problem_rows { ProblemRows }
import ./savings { Savings }
import ./scroll_anchoring
import ./words

const short_list = 8

// A list as short as this leaves room for an example.
const few_problems = 3

table section_name(status: Status) -> Str {
  :ongoing => "Still going on"
  :quiet   => "Gone quiet"
  :rare    => "Too rare to judge"
}

// The sections that someone has opened. This outlasts a filter that leaves one empty.
var opened = Set<Status>()

fn choose_order(order: Order) {
  scroll_anchoring.hold_problems_still()
  board.set_order(order)
}

pub view ProblemList() {
  var shows_all = false
  live widened = Filter { ..board.filter, tests: [], machines: [], causes: [] }

  fn widen() {
    scroll_anchoring.hold_problems_still()
    board.show(@widened)
  }

  <section class="panel problems" aria-label="Problems">
    <header>
      <h2>"Fix these first " <span class="as-of">"as of {words.date(board.as_of)}"</span></h2>
      if @widened != board.filter {
        <button class="link" on.click={widen()}>"Show all problems"</button>
      }
    </header>
    <div class="segmented order" role="group" aria-label="Order of the problems">
      for order in Order.all {
        <button class="small" aria-pressed={order == board.order} on.click={choose_order(order)}>
          {order.label}
        </button>
      }
    </div>
    if board.problems.is_empty() {
      <p class="empty">"Nothing failed here, so there's nothing to fix."</p>
    } else {
      <Savings/>
      match board.order {
        :ongoing_first => <Sections/>
        :costliest_first => <ProblemRows
          problems={
            if @shows_all { board.problems } else { board.problems.first_items(short_list) }
          }
        />
      }
    }
    if board.problems.size <= few_problems { <CostliestCommit/> }
    if board.order == :costliest_first and board.problems.size > short_list {
      <button class="ghost small more" on.click={@shows_all = not @shows_all}>
        if @shows_all { "Show fewer" } else { "Show {board.problems.size - short_list} more" }
      </button>
    }
  </section>
}

view Sections() {
  live has_ongoing = board.sections.any(it => it.status == :ongoing and it.problems.size > 0)

  if not @has_ongoing {
    <p class="none-ongoing">"Nothing here is still going on."</p>
  }
  for section in board.sections if section.problems.size > 0 {
    <StatusSection section={section} can_fold={@has_ongoing and section.status != :ongoing}/>
  }
}

view StatusSection(section: Section, can_fold: Bool) {
  live is_open = not can_fold or @opened.has(section.status)
  live count = section.problems.size.with_noun("problem", "problems")
  live heading = "{section_name(section.status)}: {@count}, {words.minutes(section.minutes())}"

  fn toggle() {
    scroll_anchoring.hold_problems_still()
    if @is_open { _ = @opened.swap_remove(section.status) } else { @opened.add(section.status) }
  }

  <div class="by-status section-{section.status.name}">
    <h3>
      if can_fold {
        <button class="plain fold" aria-expanded={@is_open} on.click={toggle()}>
          <Icon name={if @is_open { icons.chevron_down } else { icons.chevron_right }}/>{@heading}
        </button>
      } else {
        <span>{@heading}</span>
      }
    </h3>
    if @is_open {
      <ProblemRows problems={section.problems} first_place={section.first_place}/>
    }
  </div>
}

view CostliestCommit() {
  live found = exhibits(board.failures, board.ledger)

  if @found.first() is some(exhibit) {
    <div class="example">
      <header><h2>"Costliest commit"</h2></header>
      <ExhibitCard exhibit={exhibit}/>
    </div>
  }
}
