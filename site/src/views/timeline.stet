// A small chart of the whole history, on which the board's dates are chosen.
import browser
import widgets/range_slider { Range, Slider }
import ../board
import ../rules/filter { Filter, Span, all_days }
import ../rules/history { day_count }
import ../rules/totals { minutes_by_day }
import ./brush { Brush, Stroke }
import ./scales
import ./words

live undated = Filter { ..board.filter, days: all_days }
live daily = minutes_by_day(@undated.failures(board.ledger))
live highest = @daily.max() else 0

pub view Timeline() {
  live days = board.filter.days

  <div class="timeline">
    <div class="caption">
      <h2>{words.dates(@days)}</h2>
      if @days == all_days {
        <small class="muted">"Drag to choose dates"</small>
      } else {
        <button class="link" on.click={board.show_days(all_days)}>"Show all dates"</button>
      }
    </div>
    <div class="track">
      <Brush
        count={day_count}
        is_marked={false}
        on.move={board.preview_days(value.map(stroke => days_after(stroke, board.settled.days)))}
        on.pick={board.show_days(days_after(value, board.settled.days))}
      >
        <div class="days" aria-hidden="true">
          for day, minutes in @daily key day {
            <i
              class.outside={not @days.has(day)}
              style.height="{scales.percent_of(minutes, @highest)}%"
            ></i>
          }
        </div>
        <div
          class="window"
          class.movable={@days != all_days}
          style.left="{scales.percent_of(@days.first, day_count)}%"
          style.width="{scales.percent_of(@days.length(), day_count)}%"
        ></div>
      </Brush>
      <DaySlider/>
    </div>
  </div>
}

// The same choice of dates, for the keyboard and for nudging one end.
view DaySlider() {
  var range = range_of(board.filter.days)
  var thumbs = List<HTMLInputElement>()

  task follow_board {
    restart on board.filter.days

    @range = range_of(board.filter.days)
  }

  // The widget has no setting for what a screen reader says, which would be a day's number.
  task speak_dates {
    restart on @range, @thumbs

    for place, thumb in @thumbs {
      thumb.set_attribute("aria-valuetext", words.date([@range.low, @range.high][place]))
    }
  }

  <Slider
    class="slider"
    aria-label="Dates"
    low_label="First day"
    high_label="Last day"
    max={day_count - 1}
    value={edit @range}
    on.mount={@thumbs = element.query_selector_all("input")}
    on.input={board.slide_days(Span { first: @range.low, last: @range.high })}
  />
}

fn range_of(days: Span) -> Range { Range { low: days.first, high: days.last } }

// A drag that begins inside the chosen dates slides them along. Any other chooses new ones.
fn days_after(stroke: Stroke, days: Span) -> Span {
  is_sliding = days != all_days and days.has(stroke.from)
  if is_sliding {
    days.shifted(stroke.to - stroke.from)
  } else {
    Span.between(stroke.from, stroke.to)
  }
}
