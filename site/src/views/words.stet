// How the page writes dates, names and amounts.
import locale
import time
import ../rules/columns { Column }
import ../rules/filter { Span }
import ../rules/history { Commit, Day }
import ../rules/problems { Suspect }
import ../rules/project { Test }
import ../rules/roster { Roster }
import ./scales

const first_monday = time.Date { year: 2026, month: 8, day: 31 }

fn date_of(day: Day) -> time.Date { time.Date.from_day_number(first_monday.day_number() + day) }

pub fn date(day: Day) -> Text { locale.date(date_of(day), :month_and_day) }

pub fn dates(days: Span) -> Text {
  if days.length() == 1 { date(days.first) } else { "{date(days.first)} – {date(days.last)}" }
}

pub fn column(shown: Column, commits: [Commit]) -> Text {
  if not shown.is_one_run { return date(shown.day) }

  run = shown.runs[0]
  "{date(run.day)}, run {run.at.attempt + 1} of commit {commits[run.at.position].hash}"
}

pub fn title(suspect: Suspect, roster: Roster) -> Text {
  match suspect {
    :machine(machine) => "Machine {machine.name}"
    :stretch(stretch) => "{name_for(roster.tests(suspect))} on {stretch.branch.label}"
    :unreliable(_) | :isolated(_) => name_for(roster.tests(suspect))
  }
}

fn name_for(tests: [Test]) -> Text {
  if tests is [only] { return only.label() }

  areas = tests.group_by(test => Text(test.area)).keys()
  "{tests.size} {locale.list(areas)} tests"
}

// Which commits a real breakage was on. Other problems have nothing to do with the commits.
pub fn origin(suspect: Suspect, commits: [Commit]) -> Text? {
  match suspect {
    :stretch(stretch) => {
      broke = "Broke at {commits[stretch.first].hash}"
      next = stretch.next_commit(commits) else return "{broke}, still broken"
      "{broke}, passed again at {commits[next].hash}"
    }
    :isolated(_) => "Isolated commits"
    :unreliable(_) | :machine(_) => none
  }
}

pub fn minutes(count: Int) -> Text { "{count.with_commas()} min" }

pub fn percent(part: Int, whole: Int) -> Text { "{scales.percent_of(part, whole).to_fixed(0)}%" }

expect minutes(1234) == "1,234 min"
expect percent(2, 3) == "67%" and percent(0, 0) == "0%"
