// The problems in a section for each status. Those that aren't still going on can be folded away.
import icons { Icon }
import ../board
import ../rules/sections { Section }
import ../rules/status { Status }
import ./problem_rows { ProblemRows }
import ./scroll_anchoring
import ./words

table section_name(status: Status) -> Str {
  :ongoing => "Still going on"
  :quiet   => "Gone quiet"
  :rare    => "Too rare to judge"
}

// The sections that someone has opened. This outlasts a filter that leaves one empty.
var opened = Set<Status>()

pub view OngoingFirst() {
  live has_ongoing = board.sections.any(it => it.status == :ongoing and it.problems.size > 0)

  if not @has_ongoing {
    <p class="none-ongoing">"Nothing here is still going on."</p>
  }
  for section in board.sections if section.problems.size > 0 {
    <StatusSection section={section} can_fold={@has_ongoing and section.status != :ongoing}/>
  }
}

view StatusSection(section: Section, can_fold: Bool) {
  live is_open = not can_fold or @opened.has(section.status)
  live count = section.problems.size.with_noun("problem", "problems")
  live heading = "{section_name(section.status)}: {@count}, {words.minutes(section.minutes())}"

  fn toggle() {
    scroll_anchoring.hold_problems_still()
    if @is_open { _ = @opened.swap_remove(section.status) } else { @opened.add(section.status) }
  }

  <div class="by-status section-{section.status.name}">
    <h3>
      if can_fold {
        <button class="plain fold" aria-expanded={@is_open} on.click={toggle()}>
          <Icon name={if @is_open { icons.chevron_down } else { icons.chevron_right }}/>{@heading}
        </button>
      } else {
        <span>{@heading}</span>
      }
    </h3>
    if @is_open {
      <ProblemRows problems={section.problems} first_place={section.first_place}/>
    }
  </div>
}
