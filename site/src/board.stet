// The board's state. The address holds the history's seed and the filter, and the rest is derived.
import router
import ./address
import ./invent/builds
import ./rules/choice { Choice, chosen_in, toggled }
import ./rules/columns { columns_for }
import ./rules/filter { Filter }
import ./rules/groups { Groups }
import ./rules/ledger { Ledger }
import ./rules/totals { Totals }

pub const first_seed = 2
const seed_count = 10_000

pub live seed = router.query("history")?.to_int() else first_seed
pub live invention = builds.invent(@seed)

// Every failure is classed and every test is grouped here, with no knowledge of the filter.
pub live ledger = Ledger(@invention.commits)
pub live groups = Groups(@ledger)
pub live test_groups = @groups.by_cost(@ledger.failures)

pub live filter = address.read_filter(router.query("days") else "", router.query("only") else "")
pub live failures = @filter.failures(@ledger)
pub live totals = Totals(@failures)
pub live columns = columns_for(@ledger, @filter)
pub live chosen = chosen_in(@filter)

pub fn show(next: Filter) { router.step(address.link(@seed, next)) }

pub fn toggle(choice: Choice) { show(toggled(@filter, choice)) }

pub fn invent_another() {
  step = 1 + Random.below(seed_count - 1)
  router.step(address.link((@seed.floor_mod(seed_count) + step) % seed_count, Filter {}))
}
