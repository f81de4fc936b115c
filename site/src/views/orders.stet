// The garment orders, first to last, and whether each can be cut.
import icons { Icon }
import extra/sortable { Sortable }
import widgets/dialog
import ../desk
import ../rules/plan { Order, Outcome }
import ../rules/report { meters }
import ../rules/sheets
import ./download { download }
import ./order_form { OrderForm }

pub view Orders() {
  var editing: Int? = none
  live edited = desk.outcomes.first_where(outcome => outcome.order.id == @editing)?.order

  // If another tab removes the order, a later one may be given its id.
  task close_when_gone {
    run while @editing is not none and @edited is none

    @editing = none
  }

  <section class="orders" tabindex="-1">
    <h2>"Orders"</h2>
    if desk.outcomes.is_empty() {
      <p class="muted">"Add an order, to see whether one band has enough fabric for it."</p>
    } else {
      <p class="muted">
        "The higher a planned order is, the sooner it gets fabric. Drag to change that."
      </p>
    }
    <Sortable
      items={desk.outcomes}
      id={outcome => outcome.order.id}
      name={outcome => outcome.order.name}
      label="Orders"
      on.move={desk.move_order(value)}
    >
      view row(outcome) {
        <OrderRow
          outcome={outcome}
          on.open={if desk.may_edit_order(outcome.order.id) { @editing = outcome.order.id }}
        />
      }
    </Sortable>
    <OrderForm key="new" initial={none}>
      <button class="raised">"Add order"</button>
    </OrderForm>
    if not desk.cut_orders.is_empty() { <CutOrders/> }
    if @edited is some(order) {
      <dialog.Dialog aria-label="Edit order" on.close={@editing = none}>
        <h2>"Edit order"</h2>
        // The fields start over if another tab changes the order.
        <OrderForm
          key={(order.id, order.name, order.garments, order.each)}
          initial={order}
          on.saved={@editing = none}
        >
          <button type="button" on.click={@editing = none}>"Cancel"</button>
          <button class="primary">"Save"</button>
        </OrderForm>
      </dialog.Dialog>
    }
  </section>
}

view CutOrders() {
  <section class="cut-orders">
    <h2>"Cut orders"</h2>
    <ul>
      // An id can be given out again once its order has been cut.
      for at, order in desk.cut_orders key at {
        <li>
          <Title order={order}/>
          <span class="badge">"Cut"</span>
          <p class="used">{report.usage(order)}</p>
        </li>
      }
    </ul>
  </section>
}

view Title(order: Order) {
  <strong>{order.name}</strong>
  <span class="need">
    "{order.garments.with_commas()} × {meters(order.each)} = {meters(order.need())}"
  </span>
}

view OrderRow(outcome: Outcome, on.open) {
  live order = outcome.order

  <div
    class="order"
    class.short={outcome.band is none}
    class.released={@order.is_released_or_cut()}
  >
    <div>
      <Title order={@order}/>
      <p class="outcome">{report.verdict(desk.board.bands(), desk.longest_unheld, outcome)}</p>
      if outcome.band is not none { <Steps order={@order}/> }
    </div>
    <button class="ghost icon small" aria-label="Edit {@order.name}" on.click={on.open()}>
      <Icon name={icons.pencil}/>
    </button>
    <button
      class="ghost icon small"
      aria-label="Remove {@order.name}"
      on.click={desk.remove_order(@order.id)}
    >
      <Icon name={icons.trash_2}/>
    </button>
  </div>
}

view Steps(order: Order) {
  live is_released = order.is_released_or_cut()

  fn download_slip() {
    download("slip-{order.name}.csv", sheets.slip(desk.shown, order.id))
    desk.note_slip_downloaded(order.id)
  }

  <div class="steps">
    // Release turns into Slip, so the focus stays, and a double click changes nothing more. It
    // waits while the slider is held, since the plan that's shown then isn't the saved one.
    <button
      class="small raised"
      aria-label="{if @is_released { "Download the slip for" } else { "Release" }} {order.name}"
      disabled={desk.trial_limit is not none}
      on.click={if @is_released { download_slip() } else { desk.release(order.id) }}
    >
      if @is_released { <Icon name={icons.download}/> "Slip" } else { "Release" }
    </button>
    if @is_released {
      <button
        class="small raised"
        aria-label="Mark {order.name} as cut"
        on.click={desk.mark_cut(order.id)}
      >
        "Mark as cut"
      </button>
      <button
        class="small ghost"
        aria-label="Take back {order.name}"
        on.click={desk.take_back(order.id)}
      >
        "Take back"
      </button>
    }
  </div>
}
