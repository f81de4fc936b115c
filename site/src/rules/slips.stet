// Which slips a change puts out of date, whether it's made by hand, undone or redone.
import ./plan { Order }
import ./report

// The orders to warn of after a change, each as the change left it. `earlier` has those that were
// being warned of already, so that a run of changes hides none.
pub fn outdated(earlier: [Order], before: [Order], after: [Order]) -> List<Order> {
  claim every was in before {
    every order in after {
      was.id != order.id or not was.is_released() or was.held == order.held or result.has(order)
    }
  }

  still = earlier.filter(told => {
    if told.is_released() { return after.has(told) }
    not after.any(order => order.id == told.id and order.is_released())
  })

  still + after.filter(order => {
    before.any(was => was.id == order.id and was.is_released() and was.held != order.held)
  })
}

pub fn warning(outdated: [Order]) -> Text {
  withdrawn = outdated.filter(order => not order.is_released())
  moved = outdated.filter(order => order.is_released())
  [
    sentence(
      withdrawn,
      "is no longer released, so its slip mustn't be cut from.",
      "are no longer released, so their slips mustn't be cut from.",
    ),
    sentence(
      moved,
      "has new marks, so download its slip again.",
      "have new marks, so download their slips again.",
    ),
  ]
    .filter_map(words => words)
    .join(" ")
}

fn sentence(orders: [Order], of_one: Str, of_several: Str) -> Text? {
  if orders.is_empty() { return none }
  "{report.named(orders)} {if orders.size == 1 { of_one } else { of_several }}"
}
