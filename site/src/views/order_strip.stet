// The orders in brief, under the board, so that a move's effect on them is seen at once.
import icons { Icon }
import ../desk
import ../rules/report

pub view OrderStrip(on.open) {
  <section class="order-strip" aria-label="Orders in brief">
    <header>
      <h2>
        if desk.outcomes.is_empty() {
          if desk.cut_orders.is_empty() { "No orders yet" } else { "No orders are left to cut" }
        } else {
          "{desk.served} of {desk.outcomes.size.with_noun("order", "orders")} can be cut, each from one band"
        }
      </h2>
      <button class="link" on.click={on.open()}>
        if desk.outcomes.is_empty() { "Add an order" } else { "See the cutting plan" }
      </button>
    </header>
    <ul>
      for outcome in desk.outcomes key outcome.order.id {
        is_released = outcome.order.is_released_or_cut()
        <li class.short={outcome.band is none} class.released={is_released}>
          if is_released {
            <Icon name={icons.lock}/>
          } else {
            <Icon name={if outcome.band is none { icons.circle_alert } else { icons.scissors }}/>
          }
          <div>
            <strong>"{outcome.order.name}, {report.meters(outcome.order.need())}"</strong>
            <small>{report.verdict(desk.board.bands(), desk.longest_unheld, outcome)}</small>
          </div>
        </li>
      }
    </ul>
  </section>
}
