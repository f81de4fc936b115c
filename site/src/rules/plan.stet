// The cutting plan. A band is treated as one long ribbon, its rolls end to end, and each order that
// fits is promised the next meters of one ribbon.
import ./band { Band }
import ./board { Board }
import ./packing
import ./piece { Piece, are_apart, divide, share_fabric, total }
import ./roll { Length, Meters }

pub type Garments = Int where 1 <= it <= 1_000_000, "An order is for 1 to 1,000,000 garments."

pub data Order { key id: Int, name: Text, garments: Garments, each: Length }

pub fn Order.need(self) -> Meters {
  claim result.units == @garments * @each.units

  @each * @garments
}

// An order that can't be cut from one band has no band and no pieces.
pub data Outcome { order: Order, band: Size?, pieces: List<Piece> }

// Gives each order its outcome. Where they compete for fabric, the earlier one gets it.
pub fn plan(board: Board, orders: [Order]) -> List<Outcome> {
  claim result.size == orders.size and every i, outcome in result { outcome.order == orders[i] }

  // No length of fabric is promised to two orders.
  claim every i, one in result {
    every j, other in result { i == j or not share_fabric(one.pieces, other.pieces) }
  }

  // An order gets exactly what it needs, from rolls of one band that are long enough, or nothing.
  claim every outcome in result { is_sound(outcome, board.bands()) }

  // No band is promised more fabric than it has.
  claim every index, band in board.bands() {
    result.sum(other => meters_in(other, index)) <= band.length()
  }

  // An order is turned down only if no band has that much left unpromised.
  claim every outcome in result {
    outcome.band is not none or has_no_room(board.bands(), result, outcome.order)
  }

  // Nor is it turned down for a later order: the earlier ones alone leave it no room.
  claim every at, outcome in result {
    outcome.band is not none or has_no_room(board.bands(), result[..at], outcome.order)
  }

  var free = board.bands().map(band => {
    band.rolls.map(roll => Piece { roll: roll.name, from: 0, to: roll.length })
  })

  suggested = packing.suggest(free.map(total), orders.map(order => order.need()))
  var outcomes = List<Outcome>()
  for i, order in orders {
    band = band_for(order.need(), suggested[i], free) else {
      outcomes.push(Outcome { order, band: none, pieces: [] })
      continue
    }

    (pieces, rest) = divide(free[band], order.need())
    outcomes.push(Outcome { order, band, pieces })
    free[band] = rest
  }

  outcomes
}

// The band that was suggested if it has room, or else any that has.
fn band_for(need: Meters, suggested: Size?, free: [List<Piece>]) -> Size? {
  claim if result is some(band) {
    band < free.size and need <= total(free[band])
  } else {
    every pieces in free { need > total(pieces) }
  }

  if suggested is some(index) and need <= total(free[index]) { return index }
  free.find_where(pieces => need <= total(pieces))
}

spec fn is_sound(outcome: Outcome, bands: [Band]) -> Bool {
  band = outcome.band else return outcome.pieces.is_empty()
  band < bands.size
    and are_apart(outcome.pieces)
    and outcome.pieces.sum(piece => piece.to - piece.from) == outcome.order.need()
    and every piece in outcome.pieces { piece.is_on(bands[band].rolls) }
}

spec fn has_no_room(bands: [Band], earlier: [Outcome], order: Order) -> Bool {
  every index, band in bands {
    band.rolls.sum(roll => roll.length) - earlier.sum(other => meters_in(other, index))
      < order.need()
  }
}

fn meters_in(outcome: Outcome, band: Size) -> Meters {
  if outcome.band == band { outcome.order.need() } else { 0 }
}

// How much of a band has been promised.
pub fn promised(outcomes: [Outcome], band: Size) -> Meters {
  outcomes.sum(outcome => meters_in(outcome, band))
}
