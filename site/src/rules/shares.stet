// Divides a rerun's minutes among the failures that led to it.
import ./history { Minutes }

pub spec fn is_even_split(shares: [Minutes], minutes: Int) -> Bool {
  shares.sum() == minutes and every one in shares {
    every other in shares { one <= other + 1 }
  }
}

// Shares are whole minutes, so that the figures on the page add up exactly. The spare minutes are
// handed out starting at `turn`, so that they don't always fall to the same test.
pub fn split(minutes: Minutes, count: Size, turn: Size) -> List<Minutes> {
  claim result.size == count
  claim if count > 0 { result.sum() == minutes }
  claim every share in result { minutes / count <= share <= minutes / count + 1 }
  claim if count > 0 or minutes == 0 { is_even_split(result, minutes) }

  if count == 0 { return [] }

  var shares = List<Minutes>()
  for index in 0..count {
    invariant shares.sum() == index * (minutes / count) + min(index, minutes % count)

    spare = if index < minutes % count { 1 } else { 0 }
    shares.push(minutes / count + spare)
  }

  shares.rotate_right(turn % count)
  shares
}

expect split(11, 3, 0) == [4, 4, 3]
expect split(11, 3, 4) == [3, 4, 4]
expect split(2, 3, 0) == [1, 1, 0]
expect split(7, 0, 0).is_empty()
