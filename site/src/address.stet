// Writes a filter into the page's address and reads it back, so that links and Back both work.
// Anything in an address that makes no sense is ignored.
import ./rules/choice { all_choices, chosen_in, with_choices }
import ./rules/filter { Filter, Span, all_days }
import ./rules/history { Day }

pub fn link(seed: Int, filter: Filter) -> Href {
  "?history={seed}&days={days_text(filter.days)}&only={choices_text(filter)}"
}

pub fn read_filter(days: Str, only: Str) -> Filter {
  ids = only.split('.').list()
  choices = all_choices().filter(choice => ids.has(choice.id()))
  with_choices(Filter { days: read_days(days) else all_days }, choices)
}

fn days_text(days: Span) -> Text { "{days.first}-{days.last}" }

fn choices_text(filter: Filter) -> Text { chosen_in(filter).map(choice => choice.id()).join(".") }

fn read_days(text: Str) -> Span? {
  (first, some(last)) = text.cut('-') else return none
  Span.between(try Day.of(try first.to_int()), try Day.of(try last.to_int()))
}
