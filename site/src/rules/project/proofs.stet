// Why released orders still hold what they need after each kind of change. None of this is run.
part of project

// A changed board still has all that's held, if no order's rolls were disturbed.
proof fn still_hold_if_undisturbed(orders: [Order], before: [Band], after: [Band]) {
  require every order in orders {
    not order.is_released_or_cut() or keeps_rolls(order, before, after)
  }

  claim every order in orders {
    every was in before {
      if order.is_released_or_cut() and order.is_held_in(was) {
        any band in after { order.is_held_in(band) }
      }
    }
  }
}

// Once a roll is renamed, the pieces that follow it are in the same bands, and still apart.
proof fn still_hold_when_renamed(
  orders: [Order],
  renamed: [Order],
  before: Board,
  after: Board,
  name: Str,
  new_name: Str,
) {
  require hold_their_needs(orders, before.bands()) and hold_apart(orders)
  require before.find(new_name) is none and after.is_renamed(before, name, new_name)
  require follow_rename(renamed, orders, name, new_name)
  claim hold_apart(renamed)
  claim every i, order in renamed {
    every index, band in after.bands() {
      if orders[i].is_held_in(before.bands()[index]) { order.is_held_in(band) }
    }
  } by {
    if orders[i].is_held_in(before.bands()[index]) {
      stays_held_when_renamed(order, orders[i], band, before.bands()[index], name, new_name)
    }
  }

  // No held piece had the new name, so none comes to overlap another.
  prove every band in before.bands() { not is_named(band.rolls, new_name) }
  prove every order in orders {
    every piece in order.held { piece.roll != new_name }
  }
}

proof fn stays_held_when_renamed(
  order: Order,
  was: Order,
  band: Band,
  old_band: Band,
  name: Str,
  new_name: Str,
) {
  require was.is_held_in(old_band) and band.kept_letter == old_band.kept_letter
  require piece.are_renamed(order.held, was.held, name, new_name)
  require roll.are_renamed(band.rolls, old_band.rolls, name, new_name)
  claim order.is_held_in(band)
}

// Once an order is cut, the others' new marks are on what's left of their rolls, and still apart.
proof fn still_hold_when_cut(
  orders: [Order],
  moved: [Order],
  before: Board,
  after: Board,
  cut: Order,
) {
  require hold_their_needs(orders, before.bands()) and hold_apart(orders)
  require are_apart(cut.held) and any band in before.bands() { cut.is_held_in(band) }
  require every order in orders { not share_fabric(order.held, cut.held) }
  require are_moved_down(moved, orders, cut.held) and after.is_left_of(before, cut.held)
  claim hold_their_needs(moved, after.bands()) and hold_apart(moved)

  prove every i, one in orders {
    every j, other in orders {
      every m, a in one.held {
        every n, b in other.held {
          a.overlaps(b) or not moved[i].held[m].overlaps(moved[j].held[n])
        }
      }
    }
  } by {
    cutting.stay_apart(one.held, moved[i].held, other.held, moved[j].held, cut.held)
  }

  before.names_differ()
  prove every band in before.bands() {
    every roll in band.rolls { lie_within(cut.held, roll) }
  }

  prove every i, order in orders {
    every was in before.bands() {
      if order.is_released_or_cut() and order.is_held_in(was) {
        any band in after.bands() { moved[i].is_held_in(band) }
      }
    }
  } by {
    if order.is_released_or_cut() and order.is_held_in(was) {
      if after.bands().first_where(band => band.is_left_of(was, cut.held)) is some(band) {
        cutting.stay_on(order.held, moved[i].held, was.rolls, band.rolls, cut.held)
        prove moved[i].is_held_in(band)
      } else {
        cutting.stay_on(order.held, moved[i].held, was.rolls, [], cut.held)
        prove moved[i].held[0].is_on([])
      }
    }
  }
}
