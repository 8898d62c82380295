// Works out how large things are drawn, and where the labels on the chart's axes go.
import ../rules/history { Day }

// What share `part` is of `whole`, from 0 to 100.
pub fn percent_of(part: Int, whole: Int) -> F64 {
  if whole == 0 { 0.0 } else { 100.0 * F64(part) / F64(whole) }
}

// The smallest round number that's at least `highest`, and that halves evenly.
pub fn round_top(highest: Int) -> Int {
  claim result >= highest and result > 0

  var unit = 1
  loop {
    if [10, 12, 16, 20, 30, 40, 50, 60, 80].first_where(it => it * unit >= highest) is some(step) {
      return step * unit
    }

    unit *= 10
  }
}

// Picks the columns to put a date under: the first of a day, or of a Monday on a long axis. It
// leaves room for each label, so that at most `most` of them fit.
pub fn ticks(days: [Day], most: Int) -> List<Int> {
  is_long = Set.of(days).size > 21
  room = days.size.ceil_div(most)

  var places = List<Int>()
  for place, day in days {
    starts_day = place == 0 or days[place - 1] != day
    is_clear = place - (places.last() else (-room)) >= room and (days.size - place) * 2 > room
    if starts_day and is_clear and (day % 7 == 0 or not is_long) { places.push(place) }
  }

  places
}

expect [0, 10, 11, 81, 640].map(round_top) == [10, 10, 12, 100, 800]
expect ticks([], 4).is_empty()
expect ticks([3, 3, 3, 4, 5, 5, 6, 6], 4) == [0, 3, 6]
expect ticks(List.filled_by(28, day => Day(day + 5)), 8) == [2, 9, 16, 23]
