// The lemma behind the claim about when a machine has got better.
part of recovery

// The list has all of the machine's later runs, in order, so neighbors in it ran one after another.
proof fn row_in_list_is_row_in_history(
  runs: [RunAt],
  last: RunAt,
  machine: Machine,
  commits: [Commit],
  day: Day,
) {
  require every at: RunAt {
    runs.has(at) == (last < at and had_run(machine, at, commits, day))
  }

  require every later in 0..runs.size {
    every earlier in 0..later { runs[earlier] < runs[later] }
  }

  claim every end in 2..runs.size {
    if is_clean_up_to(end, runs, commits) {
      last < runs[end - 2]
        and is_clean_row((runs[end - 2], runs[end - 1], runs[end]), machine, commits, day)
    }
  }

  claim every three: (RunAt, RunAt, RunAt) {
    if last < three.0 and is_clean_row(three, machine, commits, day) {
      any end in 2..runs.size { is_clean_up_to(end, runs, commits) }
    }
  } by {
    if last < three.0 and is_clean_row(three, machine, commits, day) {
      end = runs.find(three.2) else 0
      prove is_clean_up_to(end, runs, commits)
    }
  }
}
