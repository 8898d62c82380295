// A lemma about stretches, for the proofs about statuses.
part of stretches

// A test that never passed from one commit of a branch to a later one has a stretch over both.
pub proof fn row_is_in_a_stretch(test: Test, commits: [Commit], earlier: Size, later: Size) {
  require earlier < later < commits.size, commits[earlier].branch == commits[later].branch
  require never_passed(test, commits[earlier].branch, commits, earlier, later)
  claim any stretch: Stretch {
    is_stretch_of(test, stretch, commits)
      and stretch.branch == commits[earlier].branch
      and stretch.first <= earlier
      and later <= stretch.last
  }

  branch = commits[earlier].branch
  positions = range_list(0, commits.size)
  first = positions.find_where(
    it => commits.get(it)?.branch == branch and never_passed(test, branch, commits, it, later)
  ) else return
  last = positions.find_last_where(
    it => commits.get(it)?.branch == branch and never_passed(test, branch, commits, earlier, it)
  ) else return
  prove first <= earlier and later <= last
  prove is_stretch_of(test, Stretch { branch, first, last }, commits)
}
