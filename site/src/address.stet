// Writes a filter and an order into the page's address and reads them back, so that links and Back
// both work. Anything in an address that makes no sense is ignored.
import ./rules/choice { all_choices, chosen_in, with_choices }
import ./rules/filter { Filter, Span, all_days }
import ./rules/history { Day }

pub table Order   | label: Str {
  ongoing_first   | "Ongoing first"
  costliest_first | "Costliest first"
}

pub fn link(seed: Int, filter: Filter, order: Order) -> Href {
  (days, only) = (days_text(filter.days), choices_text(filter))
  match order {
    :ongoing_first => "?history={seed}&days={days}&only={only}"
    :costliest_first => "?history={seed}&days={days}&only={only}&order=cost"
  }
}

pub fn read_order(text: Str) -> Order {
  if text == "cost" { :costliest_first } else { :ongoing_first }
}

pub fn read_filter(days: Str, only: Str) -> Filter {
  ids = only.split('.').list()
  choices = all_choices().filter(choice => ids.has(choice.id()))
  with_choices(Filter { days: read_days(days) else all_days }, choices)
}

fn days_text(days: Span) -> Text { "{days.first}-{days.last}" }

fn choices_text(filter: Filter) -> Text { chosen_in(filter).map(choice => choice.id()).join(".") }

fn read_days(text: Str) -> Span? {
  (first, some(last)) = text.cut('-') else return none
  Span.between(try Day.of(try first.to_int()), try Day.of(try last.to_int()))
}
