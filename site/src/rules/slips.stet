// Which slips a change puts out of date, whether it's made by hand, undone or redone.
import ./piece { Mark }
import ./plan { Order }
import ./report

pub type Cause = withdrawn | new_marks | renamed_roll

// The order is as the change left it.
pub data Outdated { order: Order, cause: Cause }

// The slips to warn of after a change. `earlier` has those that were being warned of already, so
// that a run of changes hides none.
pub fn outdated(earlier: [Outdated], before: [Order], after: [Order]) -> List<Outdated> {
  claim every was in before {
    every order in after {
      was.id != order.id
        or not was.is_released_or_cut()
        or was.held == order.held
        or any slip in result { slip.order == order }
    }
  }

  still = earlier.filter(told => {
    if told.order.is_released_or_cut() { return after.has(told.order) }
    not after.any(order => order.id == told.order.id and order.is_released_or_cut())
  })

  still + after.filter_map(order => {
    was = try before.first_where(
      was => was.id == order.id and was.is_released_or_cut() and was.held != order.held
    )
    Outdated { order, cause: cause_of(was, order, earlier) }
  })
}

// New marks matter more than a new name, so a later rename doesn't hide them.
fn cause_of(was: Order, order: Order, earlier: [Outdated]) -> Cause {
  if not order.is_released_or_cut() { return :withdrawn }
  had_moved = earlier.has(Outdated { order: was, cause: :new_marks })
  if had_moved or marks(was) != marks(order) { :new_marks } else { :renamed_roll }
}

fn marks(order: Order) -> List<(Mark, Mark)> { order.held.map(piece => (piece.from, piece.to)) }

pub fn warning(outdated: [Outdated]) -> Text {
  [
    sentence(
      outdated,
      :withdrawn,
      "is no longer released, so its slip mustn't be cut from.",
      "are no longer released, so their slips mustn't be cut from.",
    ),
    sentence(
      outdated,
      :new_marks,
      "has new marks, so download its slip again.",
      "have new marks, so download their slips again.",
    ),
    sentence(
      outdated,
      :renamed_roll,
      "has a renamed roll, so download its slip again.",
      "have a renamed roll, so download their slips again.",
    ),
  ]
    .filter_map(words => words)
    .join(" ")
}

fn sentence(outdated: [Outdated], cause: Cause, of_one: Str, of_several: Str) -> Text? {
  orders = outdated.filter(slip => slip.cause == cause).map(slip => slip.order)
  if orders.is_empty() { return none }
  "{report.named(orders)} {if orders.size == 1 { of_one } else { of_several }}"
}
