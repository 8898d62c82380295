import ./samples { commit, flipped, run }

// The least that makes a bad day for atlas: three commits, and twelve different tests.
fn barely_bad(last_day: Day = 0) -> List<Commit> {
  [
    flipped(:atlas, Test.all[..5]),
    flipped(:atlas, Test.all[4..9]),
    flipped(:atlas, Test.all[9..12], day: last_day),
  ]
}

test "a machine that others keep contradicting has a bad day" {
  expect find(barely_bad()) == Set.of([BadDay { machine: :atlas, day: 0 }])
  expect find([]).size == 0
}

test "evidence from different days isn't added up" {
  expect find(barely_bad(last_day: 1)).size == 0
}

test "two commits aren't enough, however many tests failed" {
  expect find([flipped(:atlas, Test.all), flipped(:atlas, Test.all)]).size == 0
}

test "the same eleven tests failing all day don't condemn a machine" {
  expect find(List.filled(9, flipped(:atlas, Test.all[..11]))).size == 0
}

test "a machine that got most of its own commits right is fine" {
  on_atlas = commit([run(:atlas, [])])
  expect find(barely_bad() + List.filled(3, on_atlas)).size == 1
  expect find(barely_bad() + List.filled(4, on_atlas)).size == 0
  expect find(barely_bad() + List.filled(4, commit([run(:birch, [])]))).size == 1
}

test "failures that another machine repeats are no evidence" {
  broken = commit([run(:atlas, Test.all), run(:birch, Test.all)])
  expect find(List.filled(5, broken)).size == 0
}
