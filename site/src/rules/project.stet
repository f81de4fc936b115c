// Everything that's saved, and that Undo brings back, with the rules that every change has to keep.
// Most of the changes are in this module's parts, in project/.
import json { Json }
import extra/sortable/moves { Move }
import ./band { Band }
import ./board { Board }
import ./cutting
import ./name_history { EarlierName }
import ./piece { Piece, are_apart, length_of, lie_within, share_fabric }
import ./plan { Order, Outcome, hold_apart, hold_their_needs }
import ./roll { Roll, all_match, is_named, latest }
import ./sample

part project/intake, project/order_steps, project/proofs, project/renaming

// Other modules can't write these fields, so only this one and its parts have to keep the claims.
pub type Project {
  pub readonly board: Board,
  pub readonly orders: List<Order> = [],
  pub readonly cut_orders: List<Order> = [],  // Each has the pieces that it held when it was cut.
  pub readonly earlier_names: List<EarlierName> = [],  // See name_history.stet.
}
  // A released order holds just what it needs, from rolls of one accepted band. This is
  // `hold_their_needs`, spelled out because it's also tested on each save that's read. That test
  // mustn't panic on any numbers, and Stet only ensures that for arithmetic in this module.
  claim every order in @orders {
    not order.is_released_or_cut()
      or (order.held.sum(piece => piece.to.units - piece.from.units)
          == order.garments * order.each.units
        and any band in @board.bands() { order.is_held_in(band) })
  }
  // No length of fabric is held twice.
  // allow(slow-guard): A board has at most 1,000 rolls, and orders are typed one at a time.
  claim hold_apart(@orders)

pub Project is Json

// A change was refused, since it would disturb this released order.
pub data InTheWay { order: Order }

pub fn Project.new(board: Board, orders: List<Order> = []) -> Project {
  require orders.all(order => not order.is_released_or_cut())

  Project { board, orders }
}

pub fn Project.outcomes(self) -> List<Outcome> { plan.plan(@board, @orders) }

// Every order that was released still holds the same meters of the same rolls, under one letter.
spec fn Project.keeps_holds_of(self, before: Project) -> Bool {
  every order in before.orders {
    not order.is_released_or_cut()
      or (@orders.has(order) and keeps_rolls(order, before.board.bands(), @board.bands()))
  }
}

// No roll that's still on the board, or in the record of cut orders, has lost an earlier name.
spec fn Project.keeps_earlier_names_of(self, before: Project) -> Bool {
  every earlier in before.earlier_names {
    @earlier_names.has(earlier)
      or (@board.find(earlier.roll) is none
        and every order in @cut_orders { not order.holds(earlier.roll) })
  }
}

// The rolls that it holds have the lengths, the readings and the letter that they had.
spec fn keeps_rolls(order: Order, before: [Band], after: [Band]) -> Bool {
  every was in before {
    not order.is_held_in(was) or any band in after {
      band.kept_letter == was.kept_letter and every roll in was.rolls {
        band.rolls.has(roll) or every piece in order.held { piece.roll != roll.name }
      }
    }
  }
}

fn is_disturbed(order: Order, before: [Band], after: [Band]) -> Bool {
  claim result == not keeps_rolls(order, before, after)

  before.any(was => {
    order.is_held_in(was) and not after.any(band => {
      band.kept_letter == was.kept_letter
        and was.rolls.all(roll => not order.holds(roll.name) or band.rolls.has(roll))
    })
  })
}

// A board that has been changed comes back through here, so that no change can miss a held roll.
pub fn Project.set_board(edit self, board: Board) {
  claim @orders == old @orders and @cut_orders == old @cut_orders and @keeps_holds_of(old self)
  claim if fails { identical(self, old self) } else { @board == board }
  claim @keeps_earlier_names_of(old self)
  claim if fails InTheWay { order } {
    @orders.has(order)
      and order.is_released_or_cut()
      and not keeps_rolls(order, @board.bands(), board.bands())
  }

  for order in @orders {
    if order.is_released_or_cut() and is_disturbed(order, @board.bands(), board.bands()) {
      fail InTheWay { order }
    }
  }

  proof still_hold_if_undisturbed(@orders, @board.bands(), board.bands())
  @board = board
  @earlier_names = @earlier_names.filter(earlier => @knows(earlier.roll))
}

// The roll of this name is on the board, or in the record of cut orders.
fn Project.knows(self, name: Str) -> Bool {
  @board.find(name) is not none or @cut_orders.any(order => order.holds(name))
}

// Puts the sample, or an empty board, in the place of everything.
pub fn Project.start_over(edit self, fresh: Project) {
  claim fails == (old @orders).any(order => order.is_released_or_cut())
  claim if fails { identical(self, old self) } else { self == fresh }

  @refuse_if_any_released()
  self = fresh
}

fn Project.refuse_if_any_released(self) {
  if @orders.first_where(order => order.is_released_or_cut()) is some(order) {
    fail InTheWay { order }
  }
}
