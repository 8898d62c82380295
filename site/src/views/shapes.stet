// Turns a row of the grid into a few SVG paths, in which a cell is one unit square. An element for
// each cell would be too slow to follow a drag.
import ../rules/cause { Cause }
import ../rules/grid { Cell, Row }

// `cause` is none for failures that the filter hides, and `strength` goes from 1 to 3.
pub data Ink { cause: Cause?, strength: Int }

pub fn passes(row: Row) -> Text { row.passed.map(place => band(place, 0, 1)).join("") }

// A cell with several causes has a band for each. Its ink is strongest once `strong_percent` of its
// runs have failed.
pub fn failures(row: Row, strong_percent: Int) -> Map<Ink, Text> {
  var paths = Map<Ink, Text>()
  for cell in row.failed {
    strength = strength_of(cell, strong_percent)
    for index in 0..max(cell.causes.size, 1) {
      ink = Ink { cause: cell.causes.get(index), strength }
      paths.get_or_insert(ink, "").add(band(cell.place, index, max(cell.causes.size, 1)))
    }
  }

  paths
}

fn strength_of(cell: Cell, strong_percent: Int) -> Int {
  min(3, 1 + 200 * cell.failed_runs / (cell.runs * strong_percent))
}

fn band(place: Int, index: Int, count: Int) -> Text {
  height = 1.0 / F64(count)
  "M{place}.08 {(F64(index) * height).to_fixed(2)}h.84v{height.to_fixed(2)}h-.84z"
}

test "causes share a cell, and more failures make it stronger" {
  row = Row {
    failed: [
      Cell { place: 4, runs: 10, failed_runs: 2, causes: [:unreliable, :breakage] },
      Cell { place: 7, runs: 10, failed_runs: 5, causes: [] },
    ],
  }

  paths = failures(row, 50)
  expect paths.size == 3
  expect paths[Ink { cause: :unreliable, strength: 1 }] == "M4.08 0.00h.84v0.50h-.84z"
  expect paths[Ink { cause: :breakage, strength: 1 }] == "M4.08 0.50h.84v0.50h-.84z"
  expect paths[Ink { cause: none, strength: 3 }] == "M7.08 0.00h.84v1.00h-.84z"
}
