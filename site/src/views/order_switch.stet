// The buttons that choose how the problems are listed.
import ../address { Order }
import ../board
import ./scroll_anchoring

pub view OrderSwitch() {
  <div class="segmented order" role="group" aria-label="Order of the problems">
    for order in Order.all {
      <button class="small" aria-pressed={order == board.order} on.click={choose(order)}>
        {order.label}
      </button>
    }
  </div>
}

fn choose(order: Order) {
  scroll_anchoring.hold_problems_still()
  board.set_order(order)
}
