// The cutting plan. A band is treated as one long ribbon, its rolls end to end, and each order that
// fits is promised the next meters of one ribbon, apart from those that released orders hold.
import ./band { Band }
import ./board { Board }
import ./packing
import ./piece {
  Piece, are_apart, around, divide, length_of, length_on, meters_on, share_fabric, total,
}
import ./roll { Length, Meters }

pub type Garments = Int where 1 <= it <= 1_000_000, "An order is for 1 to 1,000,000 garments."

// A released order holds its pieces. A planned one holds none, and gets them afresh in each plan. A
// cut one still lists those that it had, but it's kept apart, and no plan is given it.
pub data Order { key id: Int, name: Text, garments: Garments, each: Length, held: List<Piece> = [] }

pub fn Order.is_released_or_cut(self) -> Bool { not @held.is_empty() }

pub fn Order.holds(self, roll: Str) -> Bool { @held.any(piece => piece.roll == roll) }

pub fn Order.need(self) -> Meters {
  claim result.units == @garments * @each.units

  @each * @garments
}

// All that it holds is in this band, which has been accepted.
pub fn Order.is_held_in(self, band: Band) -> Bool {
  band.is_accepted() and @held.all(piece => piece.is_on(band.rolls))
}

pub fn holders(orders: [Order], roll: Str) -> List<Order> {
  orders.filter(order => order.holds(roll))
}

pub fn held_by(orders: [Order]) -> List<Piece> {
  claim every order in orders {
    every piece in order.held { result.has(piece) }
  }

  claim every piece in result {
    any order in orders { order.held.has(piece) }
  }

  claim if hold_apart(orders) { are_apart(result) }

  orders.flat_map(order => order.held)
}

// Each released order holds just what it needs, in one accepted band.
pub spec fn hold_their_needs(orders: [Order], bands: [Band]) -> Bool {
  every order in orders {
    not order.is_released_or_cut()
      or (length_of(order.held) == order.need() and any band in bands { order.is_held_in(band) })
  }
}

// No length of fabric is held twice, whether by two orders or by one.
pub spec fn hold_apart(orders: [Order]) -> Bool {
  every i, one in orders {
    are_apart(one.held)
      and every j, other in orders { i == j or not share_fabric(one.held, other.held) }
  }
}

// An order that can't be cut from one band has no band and no pieces.
pub data Outcome { order: Order, band: Size?, pieces: List<Piece> }

// Gives each order its outcome. Where planned ones compete for fabric, the earlier one gets it.
pub fn plan(board: Board, orders: [Order]) -> List<Outcome> {
  proved require hold_their_needs(orders, board.bands()) and hold_apart(orders)
  claim result.size == orders.size and every i, outcome in result { outcome.order == orders[i] }

  // A released order gets what it holds, wherever it stands in the list.
  claim every outcome in result {
    not outcome.order.is_released_or_cut()
      or (outcome.band is not none and outcome.pieces == outcome.order.held)
  }

  // No length of fabric is promised to two orders.
  claim every i, one in result {
    every j, other in result { i == j or not share_fabric(one.pieces, other.pieces) }
  }

  // An order gets exactly what it needs, from rolls of one band that are long enough, or nothing.
  claim every outcome in result { is_sound(outcome, board.bands()) }

  // No band is promised more fabric than it has, once its held meters are left out.
  claim every index, band in board.bands() {
    result.sum(other => planned_in(other, index)) <= unheld_length(band, held_by(orders))
  }

  // An order is turned down only if no band has that much left unpromised.
  claim every outcome in result {
    outcome.band is not none or has_no_room(board.bands(), held_by(orders), result, outcome.order)
  }

  // Nor is it turned down for a later planned order: the earlier ones alone leave it no room.
  claim every at, outcome in result {
    outcome.band is not none
      or has_no_room(board.bands(), held_by(orders), result[..at], outcome.order)
  }

  proof board.names_differ()
  held = held_by(orders)
  var free = board.bands().map(band => around(band.rolls, held))
  needs = orders.map(order => if order.is_released_or_cut() { none } else { some(order.need()) })
  suggested = packing.suggest(free.map(total), needs)
  var outcomes = List<Outcome>()
  for i, order in orders {
    invariant outcomes.size == i and free.size == board.bands().size
    invariant every at, outcome in outcomes {
      outcome.order == orders[at]
        and is_sound(outcome, board.bands())
        and if outcome.order.is_released_or_cut() {
          outcome.band is not none and outcome.pieces == outcome.order.held
        } else {
          not share_fabric(outcome.pieces, held)
        }
    }

    // No two of the orders so far share any fabric.
    invariant every j, one in outcomes {
      every k, other in outcomes { j == k or not share_fabric(one.pieces, other.pieces) }
    }

    // What's free lies on its band's rolls, clear of all that's held or has been promised,
    invariant every index, pieces in free {
      are_apart(pieces)
        and not share_fabric(pieces, held)
        and (every piece in pieces { piece.is_on(board.bands()[index].rolls) })
        and every outcome in outcomes { not share_fabric(pieces, outcome.pieces) }
    }

    // and is all the rest of that band.
    invariant every index, pieces in free {
      length_of(pieces)
        == unheld_length(board.bands()[index], held)
          - outcomes.sum(other => planned_in(other, index))
    }

    if order.is_released_or_cut() {
      band = board.bands().find_where(band => order.is_held_in(band))
      outcomes.push(Outcome { order, band, pieces: order.held })
      continue
    }

    band = band_for(order.need(), suggested[i], free) else {
      outcomes.push(Outcome { order, band: none, pieces: [] })
      continue
    }

    (pieces, rest) = divide(free[band], order.need())
    outcomes.push(Outcome { order, band, pieces })
    free[band] = rest
  }

  outcomes
}

// The band that was suggested if it has room, or else any that has.
fn band_for(need: Meters, suggested: Size?, free: [List<Piece>]) -> Size? {
  claim if result is some(band) {
    band < free.size and need <= length_of(free[band])
  } else {
    every pieces in free { need > length_of(pieces) }
  }

  if suggested is some(index) and need <= total(free[index]) { return index }
  free.find_where(pieces => need <= total(pieces))
}

spec fn is_sound(outcome: Outcome, bands: [Band]) -> Bool {
  band = outcome.band else return outcome.pieces.is_empty()
  band < bands.size
    and are_apart(outcome.pieces)
    and outcome.pieces.sum(piece => piece.to - piece.from) == outcome.order.need()
    and every piece in outcome.pieces { piece.is_on(bands[band].rolls) }
}

spec fn has_no_room(bands: [Band], held: [Piece], earlier: [Outcome], order: Order) -> Bool {
  every index, band in bands {
    unheld_length(band, held) - earlier.sum(other => planned_in(other, index)) < order.need()
  }
}

spec fn planned_in(outcome: Outcome, band: Size) -> Meters {
  if outcome.order.is_released_or_cut() { 0 } else { meters_in(outcome, band) }
}

spec fn unheld_length(band: Band, held: [Piece]) -> Meters {
  band.rolls.sum(roll => roll.length - length_on(roll.name, held))
}

fn unheld(band: Band, held: [Piece]) -> Meters {
  claim result == unheld_length(band, held)

  band.rolls.sum(roll => roll.length - meters_on(roll.name, held))
}

// The most that a planned order could get, or none if there's no band.
pub fn longest_unheld(bands: [Band], orders: [Order]) -> Meters? {
  claim (result is none) == bands.is_empty()
  claim if result is some(longest) {
    (any band in bands { unheld_length(band, held_by(orders)) == longest })
      and every band in bands { unheld_length(band, held_by(orders)) <= longest }
  }

  held = held_by(orders)
  bands.map(band => unheld(band, held)).max()
}

fn meters_in(outcome: Outcome, band: Size) -> Meters {
  if outcome.band == band { outcome.order.need() } else { 0 }
}

// How much of a band has been promised.
pub fn promised(outcomes: [Outcome], band: Size) -> Meters {
  outcomes.sum(outcome => meters_in(outcome, band))
}
