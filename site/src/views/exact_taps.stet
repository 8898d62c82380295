// Makes a tap do just what a mouse click at that point does. Left to itself, a browser moves a
// tap's click to whatever nearby looks most like a target, which in the grid may be another row or
// a name.
import browser

pub view ExactTaps(children: view()) {
  // Where a finger or a pen last came down. Only its click is moved, and not its pointer events.
  var touched: (F64, F64)? = none

  fn listen(element: HTMLElement) {
    document.on_pointerdown(press => {
      is_touch = press.pointer_type is "touch" | "pen"
      @touched = if is_touch { (press.client_x, press.client_y) } else { none }
    }, capture: true)

    element.on_click(click => {
      // A click that a key or `click_at` made has a count of 0.
      if click.detail > 0 and @touched is some((x, y)) {
        click.stop_propagation()
        click_at(x, y)
      }
    }, capture: true)

    // A tap that was moved off the edge of the screen lands on the root, and gets no click at all.
    document.on_pointerup(release => {
      (x, y) = @touched else return
      is_lost = release.target?.as<HTMLHtmlElement>() is not none
      if is_lost and element.contains(document.element_from_point(x, y)) { click_at(x, y) }
    })
  }

  <div on.mount={listen(element)}>children()</div>
}

// Acts as a mouse that comes to this point of the window, clicks, and leaves.
action click_at(x: F64, y: F64) {
  queue if running

  await send("pointermove", document.element_from_point(x, y) else return, x, y)

  // That may have brought a row's cursor to the point.
  await next_draw()
  target = document.element_from_point(x, y) else return
  if target.closest("button") is some(button) {
    button.focus(focus_visible: false, prevent_scroll: true)
  }

  await send("click", target, x, y)
  await send("pointerleave", target, x, y)
}

fn send(kind: Str, target: Element, x: F64, y: F64) {
  event = browser.PointerEvent(kind, pointer_type: "mouse", bubbles: true, client_x: x, client_y: y)
  _ = await target.dispatch_event(event)
}
