// The problems that someone is thinking of fixing, and what that would have saved.
import ./board
import ./rules/problems { Suspect }
import ./rules/repairs { Repairs }

pub var fixed: List<Suspect> = []

pub live repairs = Repairs(board.ledger, board.groups, @fixed)
pub live saved = @repairs.saved(board.failures)

pub fn set_fixed(suspect: Suspect, is_fixed: Bool) {
  @fixed.retain(other => other != suspect)
  if is_fixed { @fixed.push(suspect) }
}

pub fn clear() { @fixed.clear() }

task clear_for_new_history {
  restart on board.seed

  clear()
}
