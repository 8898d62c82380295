import ./filter { Span }
import ./samples { commit, flipped, run }

fn outline(columns: [Column]) -> List<(Int, Int, Int, Int)> {
  columns.map(it => (Int(it.day), Int(it.runs.size), Int(it.failures.size), Int(it.muted.size)))
}

test "a few runs get a column each" {
  ledger = Ledger([flipped(:atlas, [:login, :refund], day: 3)])
  expect outline(columns_for(ledger, Filter {})) == [(3, 1, 2, 0), (3, 1, 0, 0)]
  expect columns_for(ledger, Filter { machines: [:birch] }).is_empty()
}

test "over a hundred runs get a column for each day, even a day with none" {
  hundred = List.filled(50, flipped(:atlas, [:login], day: 1))
  filter = Filter { days: Span { first: 1, last: 3 } }
  expect columns_for(Ledger(hundred), filter).size == 100

  ledger = Ledger(hundred + [commit([run(:atlas, [])], day: 3)])
  expect outline(columns_for(ledger, filter)) == [(1, 100, 50, 0), (2, 0, 0, 0), (3, 1, 0, 0)]
}

test "a chosen test's failure is muted when its cause is hidden" {
  ledger = Ledger([flipped(:atlas, [:login, :refund])])
  filter = Filter { causes: [:breakage], tests: [:login] }
  expect outline(columns_for(ledger, filter)) == [(0, 1, 0, 1), (0, 1, 0, 0)]
}
