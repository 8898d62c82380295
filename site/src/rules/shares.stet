// Divides a rerun's minutes among the failures that led to it.
import ./history { Minutes }

// Shares are whole minutes, so that the figures on the page add up exactly.
pub fn split(minutes: Minutes, count: Size) -> List<Minutes> {
  claim result.size == count
  claim if count > 0 { result.sum() == minutes }
  claim every share in result { minutes / count <= share <= minutes / count + 1 }

  if count == 0 { return [] }

  var shares = List<Minutes>()
  for index in 0..count {
    invariant shares.sum() == index * (minutes / count) + min(index, minutes % count)

    spare = if index < minutes % count { 1 } else { 0 }
    shares.push(minutes / count + spare)
  }

  shares
}

expect split(11, 3) == [4, 4, 3]
expect split(2, 3) == [1, 1, 0]
expect split(7, 0).is_empty()
