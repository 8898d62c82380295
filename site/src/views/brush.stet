// Lets someone drag across a row of equal columns.
import router
import ./scales

// The columns where a drag began, and where it is now.
pub data Stroke { from: Int, to: Int }

pub fn column_at(event: PointerEvent, count: Int) -> Int {
  (event.x / max(event.width, 1.0) * F64(count)).floor().to_int_clamped(0, count - 1)
}

// `on.move` hears the stroke as it grows, and then none when it ends or is abandoned. `on.pick`
// only hears one that's completed.
pub view Brush(count: Int, is_marked: Bool, children: view(), on.move: Stroke?, on.pick: Stroke) {
  var stroke: Stroke? = none
  var pointer = 0

  fn begin(event: PointerEvent) {
    is_second_finger = @stroke is not none and event.id != @pointer
    if event.button != 0 or is_second_finger { return }
    @pointer = event.id
    @stroke = Stroke { from: column_at(event, count), to: column_at(event, count) }
  }

  fn extend(event: PointerEvent) {
    held = @stroke else return
    if event.id != @pointer or held.to == column_at(event, count) { return }
    @stroke = Stroke { from: held.from, to: column_at(event, count) }
    on.move(@stroke)
  }

  fn finish(event: PointerEvent) {
    held = @stroke else return
    if event.id != @pointer { return }
    on.pick(held)
    let_go()
  }

  fn let_go() {
    @stroke = none
    on.move(none)
  }

  task abandon_if_board_changes {
    restart on count, router.url

    let_go()
  }

  task abandon_on_escape {
    run while @stroke is not none

    await Window.wait_for_key("Escape")
    let_go()
  }

  <div
    class="brush"
    on.pointerdown={begin(event)}
    on.pointermove={extend(event)}
    on.pointerup={finish(event)}
    on.pointercancel={let_go()}
  >
    children()
    if is_marked and @stroke is some(stroke) {
      <div
        class="mark"
        style.left="{scales.percent_of(min(stroke.from, stroke.to), count)}%"
        style.width="{scales.percent_of((stroke.to - stroke.from).abs() + 1, count)}%"
      ></div>
    }
  </div>
}
