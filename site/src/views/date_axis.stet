import ../rules/history { Day }
import ./scales
import ./words

// Dates under a row of equal columns. `days` has each column's day.
pub view DateAxis(days: [Day]) {
  <div class="date-axis" aria-hidden="true">
    for place in scales.ticks(days, 8) {
      <span style.left="{scales.percent_of(place, days.size)}%">{words.date(days[place])}</span>
    }
  </div>
}
