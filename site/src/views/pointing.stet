// How a mouse, a key and a finger each reach a cell of the grid, its tooltip and its evidence.
//
// A cell is no element, since a row is drawn as a few paths. So each row has one cursor, a button
// that's moved to the cell in question. A click anywhere in the row opens the cursor's cell.
//
// - A mouse brings the cursor along, and gets the tooltip of a span inside it.
// - The arrow keys move the cursor while it has the focus. They get the tooltip of the button
//   itself, and Enter clicks it.
// - A finger moves no cursor. ExactTaps plays its tap as a mouse that comes, clicks and leaves.
//
// pointing.css says which of these elements a pointer can hit, which all of this relies on.
import browser
import widgets/tooltips
import ../board
import ../rules/choice { Choice }
import ../rules/grid { Row, failures_in }
import ./brush { column_at }
import ./cell_words
import ./evidence_sheet { show_evidence }
import ./scales

// Gives a tooltip to each element that has a `data-tip`, as the cursors and the chart's bars do.
//
// The widget only reads that text as the pointer or the focus comes to an element. So each `key` in
// this file is there to stop a tooltip from keeping old words. This one takes any tooltip away when
// the board changes.
pub view FreshTooltips() {
  <tooltips.Tooltips key={(board.seed, board.filter)} delay={100ms}/>
}

// Lays a cursor over the `count` cells of a row, which `children` draws.
pub view PointableCells(choice: Choice, row: Row, count: Int, children: view()) {
  var pointed = 0
  var moves_by_key = 0
  var is_under_mouse = false

  // The columns may have become fewer since the cursor was put there.
  live place = min(@pointed, count - 1)
  live tip = cell_words.tip(choice, row, @place)
  live id: HtmlName = "cursor-{choice.id()}"

  fn follow_mouse(event: PointerEvent) {
    if event.touch { return }
    @pointed = column_at(event, count)
    @is_under_mouse = true
  }

  fn follow_key(event: KeyEvent) {
    if not is_plain_arrow(event) { return }
    event.prevent_default()
    @pointed = place_after(event, @place, row, count) else return

    // That replaces the button, so the new one has to be given the focus.
    @moves_by_key += 1
    Window.focus(@id)
  }

  fn open_cell() {
    column = board.columns[@place]
    show_evidence(cell_words.heading(choice, @place), failures_in(choice, column))
  }

  // The columns can change under a mouse that's still, as on Back, and no move reports that. So the
  // cursor also follows `pointerup`, which comes just before the click. The click's own position
  // won't do, since it's rounded to whole pixels, and a click from Enter has none.
  <div
    class="cells"
    role="presentation"
    on.click={open_cell()}
    on.pointermove={follow_mouse(event)}
    on.pointerup={follow_mouse(event)}
    on.pointerleave={@is_under_mouse = false}
  >
    children()
    // A key needs a new button at each cell, to get that cell's tooltip.
    <button
      key={@moves_by_key}
      id={@id}
      class="plain cursor"
      class.idle={not row.failed.any(cell => cell.place == @place)}
      aria-label={@tip}
      data-tip={@tip}
      style.left="{scales.percent_of(@place, count)}%"
      style.width="{scales.percent_of(1, count)}%"
      on.keydown={follow_key(event)}
    >
      if @is_under_mouse { <MouseTarget key={@place} tip={@tip}/> }
    </button>
  </div>
}

// A mouse needs a new element at each cell too. That can't be the button, which would lose the
// focus whenever the mouse was nudged.
//
// It's only there while a mouse is over the row, since a small target draws the taps around it. And
// it's added, and not just switched on by a style, since a browser doesn't notice when an element
// that's already under the mouse becomes a target.
view MouseTarget(tip: Str) {
  <span class="mouse-target" data-tip={tip}></span>
}

// With Alt, Meta or Ctrl, the browser has the arrows for Back and Forward.
fn is_plain_arrow(event: KeyEvent) -> Bool {
  event.key is "ArrowLeft" | "ArrowRight" and not (event.alt or event.meta or event.ctrl)
}

// An arrow goes to the next failed cell that way, if there's one, or with Shift to the next cell.
fn place_after(arrow: KeyEvent, place: Int, row: Row, count: Int) -> Int? {
  is_left = arrow.key == "ArrowLeft"
  if arrow.shift {
    return if is_left { max(place - 1, 0) } else { min(place + 1, count - 1) }
  }

  if is_left {
    row.failed.last_where(cell => cell.place < place)?.place
  } else {
    row.failed.first_where(cell => cell.place > place)?.place
  }
}

// Makes a tap on `children` do just what a mouse click at that point does. Left to itself, a
// browser moves a tap's click to whatever nearby looks most like a target, which in the grid may be
// another row or a name.
pub view ExactTaps(children: view()) {
  // Where a finger or a pen last came down. Only its click is moved, and not its pointer events.
  var touched: (F64, F64)? = none

  fn listen(element: HTMLElement) {
    document.on_pointerdown(press => {
      is_touch = press.pointer_type is "touch" | "pen"
      @touched = if is_touch { (press.client_x, press.client_y) } else { none }
    }, capture: true)

    element.on_click(click => {
      // A click that a key or `click_at` made has a count of 0.
      if click.detail > 0 and @touched is some((x, y)) {
        click.stop_propagation()
        click_at(x, y)
      }
    }, capture: true)

    // A tap that was moved off the edge of the screen lands on the root, and gets no click at all.
    document.on_pointerup(release => {
      (x, y) = @touched else return
      is_lost = release.target?.as<HTMLHtmlElement>() is not none
      if is_lost and element.contains(document.element_from_point(x, y)) { click_at(x, y) }
    })
  }

  <div on.mount={listen(element)}>children()</div>
}

// Acts as a mouse that comes to this point of the window, clicks, and leaves.
action click_at(x: F64, y: F64) {
  queue if running

  await send("pointermove", document.element_from_point(x, y) else return, x, y)

  // That may have brought a row's cursor to the point, so look again once it's drawn.
  await next_draw()
  target = document.element_from_point(x, y) else return

  // A real press focuses the button that it's on, but a click that's sent doesn't. Without this,
  // the arrows wouldn't go on from the tapped cell once its evidence had been closed.
  if target.closest("button") is some(button) {
    button.focus(focus_visible: false, prevent_scroll: true)
  }

  await send("click", target, x, y)

  // No real mouse will ever leave this row, so its MouseTarget would stay, and draw later taps.
  await send("pointerleave", target, x, y)
}

fn send(kind: Str, target: Element, x: F64, y: F64) {
  event = browser.PointerEvent(kind, pointer_type: "mouse", bubbles: true, client_x: x, client_y: y)
  _ = await target.dispatch_event(event)
}
