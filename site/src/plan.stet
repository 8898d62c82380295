// The problems that someone is thinking of fixing, and what that would have saved.
import json { Json }
import storage
import ./board
import ./rules/problems { Suspect }
import ./rules/repairs { Repairs }

// The browser keeps the ticks of every history, so that leaving one loses nothing.
data Tick { seed: Int, suspect: Suspect, knows_stretches: Bool = false }
Tick is Json

// A tick that was saved with no knowledge of stretches meant all of a group's real breakages. Those
// aren't one problem, so it's ignored.
fn Tick.is_stale(self) -> Bool { @suspect.cause() == :breakage and not @knows_stretches }

live ticks = storage.slot("build-health-ticks", List<Tick>())

pub live fixed = @ticks.value
  .filter(tick => tick.seed == board.seed and not tick.is_stale())
  .map(tick => tick.suspect)

pub live repairs = Repairs(board.ledger, board.patterns, @fixed)
pub live saved = @repairs.saved(board.failures)

pub live fixed_ongoing = board.standings.ongoing_among(@fixed)
live ongoing_repairs = Repairs(board.ledger, board.patterns, @fixed_ongoing)
pub live saved_recently = @ongoing_repairs.saved_since(board.failures, board.since)

pub fn set_fixed(suspect: Suspect, is_fixed: Bool) {
  tick = Tick { seed: board.seed, suspect, knows_stretches: true }
  @ticks.change(all => {
    all.retain(other => other != tick)
    if is_fixed { all.push(tick) }
  })
}

pub fn clear() {
  seed = board.seed
  @ticks.change(all => all.retain(tick => tick.seed != seed))
}
