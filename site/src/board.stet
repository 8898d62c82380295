// The board's state. The address holds the seed, filter and order, and the rest is derived.
import router
import ./address { Order }
import ./invent/builds
import ./rules/choice { Choice, chosen_in, toggled }
import ./rules/columns { columns_for }
import ./rules/filter { Filter, Span }
import ./rules/ledger { Ledger }
import ./rules/problems { Patterns, rank }
import ./rules/roster { Roster }
import ./rules/sections { sections_of }
import ./rules/status { Standings, first_recent_day }
import ./rules/totals { Totals }

pub const first_seed = 2
const seed_count = 10_000

pub live seed = router.query("history")?.to_int() else first_seed
pub live invention = builds.invent(@seed)

// Classes, groups, stretches and names are all worked out here, with no knowledge of the filter.
pub live ledger = Ledger(@invention.commits)
pub live patterns = Patterns(@ledger)
pub live roster = Roster(@ledger, @patterns)
pub live test_groups = @patterns.groups.by_cost(@ledger.failures)

// The dates of a drag that's still going on. They stay out of the address, since it may be
// abandoned.
var previewed: Span? = none

pub live settled = address.read_filter(router.query("days") else "", router.query("only") else "")
pub live filter = Filter { ..@settled, days: @previewed else @settled.days }
pub live failures = @filter.failures(@ledger)
pub live totals = Totals(@failures)
pub live columns = columns_for(@ledger, @filter)
pub live problems = rank(@failures, @patterns)
pub live chosen = chosen_in(@filter)

// The last chosen day is all that a status takes from the filter.
pub live as_of = @filter.days.last
pub live standings = Standings(@ledger, @patterns, @as_of)
pub live since = first_recent_day(@filter.days)
pub live sections = sections_of(@problems, @standings, @since)
pub live order = address.read_order(router.query("order") else "")

pub fn show(next: Filter) { router.step(address.link(@seed, next, @order)) }

pub fn set_order(next: Order) {
  if next != @order { router.step(address.link(@seed, @settled, next)) }
}

pub fn show_days(days: Span) { show(Filter { ..@settled, days }) }

pub fn preview_days(days: Span?) { @previewed = days }

// The moves of one slide are a single step for Back.
pub fn slide_days(days: Span) {
  router.step(address.link(@seed, Filter { ..@settled, days }, @order), name: "slide")
}

pub fn toggle(choice: Choice) { show(toggled(@filter, choice)) }

pub fn invent_another() {
  step = 1 + Random.below(seed_count - 1)
  router.step(address.link((@seed.floor_mod(seed_count) + step) % seed_count, Filter {}, @order))
}
