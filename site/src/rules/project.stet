// Everything that's saved, and that Undo brings back.
import json { Json }
import extra/sortable/moves { Move }
import ./band { Band }
import ./board { Board }
import ./plan { Order, hold_apart, hold_their_needs }
import ./roll { Roll, all_match, is_named, latest }
import ./sample

// Other files can't write these fields, so only the functions here have to keep the claims.
pub type Project {
  pub readonly board: Board,
  pub readonly orders: List<Order> = [],
  pub readonly cut_orders: List<Order> = [],  // Each has the pieces that it held when it was cut.
}
  // A released order holds just what it needs, from rolls of one accepted band.
  claim hold_their_needs(@orders, @board.bands())
  // No length of fabric is held twice.
  // allow(slow-guard): A board has at most 1,000 rolls, and orders are typed one at a time.
  claim hold_apart(@orders)

pub Project is Json

// A change was refused, since it would disturb this released order.
pub data InTheWay { order: Order }

pub fn Project.new(board: Board, orders: List<Order> = []) -> Project {
  require orders.all(order => not order.is_released())

  Project { board, orders }
}

// Every order that was released still holds the same meters of the same rolls, under one letter.
spec fn Project.keeps_holds_of(self, before: Project) -> Bool {
  every order in before.orders {
    not order.is_released()
      or (@orders.has(order) and is_undisturbed(order, before.board.bands(), @board.bands()))
  }
}

// The rolls that it holds have the lengths, the readings and the letter that they had.
fn is_undisturbed(order: Order, before: [Band], after: [Band]) -> Bool {
  before.all(was => {
    held = was.rolls.filter(roll => order.holds(roll.name))
    held.is_empty()
      or after.any(
        band => band.kept_letter == was.kept_letter and held.all(roll => band.rolls.has(roll))
      )
  })
}

// A board that has been changed comes back through here, so that no change can miss a held roll.
pub fn Project.set_board(edit self, board: Board) {
  claim @orders == old @orders and @keeps_holds_of(old self)
  claim if fails { identical(self, old self) } else { @board == board }
  claim if fails InTheWay { order } {
    @orders.has(order)
      and order.is_released()
      and not is_undisturbed(order, @board.bands(), board.bands())
  }

  for order in @orders {
    if order.is_released() and not is_undisturbed(order, @board.bands(), board.bands()) {
      fail InTheWay { order }
    }
  }

  @board = board
}

// Puts the sample, or an empty board, in the place of everything.
pub fn Project.start_over(edit self, fresh: Project) {
  claim fails == (old @orders).any(order => order.is_released())
  claim if fails { identical(self, old self) } else { self == fresh }

  @refuse_if_any_released()
  self = fresh
}

fn Project.refuse_if_any_released(self) {
  if @orders.first_where(order => order.is_released()) is some(order) { fail InTheWay { order } }
}

// What becomes of the board when rolls are pasted.
pub table Intake | label: Str {
  replace        | "Start a new board with them"
  regroup        | "Add them, and propose bands again"
  pile           | "Add them to the unmatched pile"
}

pub fn Project.take_in(edit self, rolls: [Roll], intake: Intake) {
  claim @board.tolerance() == old @board.tolerance() and @keeps_holds_of(old self)
  claim if fails {
    identical(self, old self) and @orders.any(order => order.is_released())
  }

  // A new board has none of the sample's orders. Every other order stays, in its order.
  claim fails
    or @orders == (old @orders).filter(order => intake != :replace or not sample.orders.has(order))

  claim fails or @cut_orders == if intake == :replace { [] } else { old @cut_orders }

  // Each pasted roll is on the board, by its last measurement.
  claim fails
    or every at, roll in rolls { is_named(rolls[at + 1..], roll.name) or @board.has(roll) }

  // The others are kept as they were, unless this starts a new board.
  claim fails or every roll: Roll {
    is_named(rolls, roll.name)
      or @board.has(roll) == (intake != :replace and (old @board).has(roll))
  }

  // A band that isn't proposed again stays whole, if it still matches by the new readings.
  claim fails or every band in (old @board).bands() {
    measured = band.rolls.map(roll => latest(roll, rolls))
    is_kept = intake == :pile or (intake == :regroup and band.is_accepted())
    if is_kept and all_match(@board.tolerance(), measured) {
      any kept in @board.bands() {
        kept.rolls == measured and kept.kept_letter == band.kept_letter
      }
    }
  }

  // Even one that loses rolls keeps its letter, and no other roll comes under that.
  claim every band in @board.bands() {
    not band.is_accepted() or any was in (old @board).bands() { band.is_remnant_of(was) }
  }

  tolerance = @board.tolerance()
  if intake == :replace { @refuse_if_any_released() }
  var board = if intake == :replace { Board.empty(tolerance) } else { copy @board }
  board.add_all(rolls)
  if intake != :pile {
    board.regroup(tolerance) catch _ { panic("every band already meets this tolerance") }
  }

  @set_board(board)
  if intake == :replace {
    @orders.retain(order => not sample.orders.has(order))
    @cut_orders.clear()
  }
}

// A new order goes last, under an id that no other has.
pub fn Project.add_order(edit self, order: Order) {
  require not order.is_released()
  claim @board == old @board
  claim @orders.last() is some(added)
    and @orders == old @orders + [Order { ..order, id: added.id }]
    and every other in old @orders { other.id != added.id }

  // It's never taken for one of the sample's, however like one it is.
  claim @orders.last() is some(added) and every other in sample.orders { other.id != added.id }

  // A save that was edited by hand may have the largest id that there is.
  taken = (@orders + sample.orders).map(other => other.id)
  var id = (taken.max() else 0).checked_add(1) else 1
  while taken.has(id) { id += 1 }
  @orders.push(Order { ..order, id })
}

pub fn Project.update_order(edit self, order: Order) {
  require not order.is_released()
  claim @board == old @board and @keeps_holds_of(old self)
  claim if fails { identical(self, old self) }

  @refuse_if_released(order.id)
  if @orders.find_where(other => other.id == order.id) is some(at) { @orders[at] = order }
}

pub fn Project.remove_order(edit self, id: Int) {
  claim @board == old @board and @keeps_holds_of(old self)
  claim if fails { identical(self, old self) }

  @refuse_if_released(id)
  @orders.retain(order => order.id != id)
}

pub fn Project.refuse_if_released(self, id: Int) {
  claim fails == @orders.any(order => order.id == id and order.is_released())

  if @orders.first_where(order => order.id == id and order.is_released()) is some(order) {
    fail InTheWay { order }
  }
}

pub fn Project.move_order(edit self, move: Move<Int>) {
  claim @board == old @board and is_permutation(@orders, old @orders)

  move.apply(edit @orders, order => order.id)
}

// The order comes to hold what the plan gave it, and its band is accepted. One that has no fabric
// stays planned.
pub fn Project.release(edit self, id: Int) {
  claim @keeps_holds_of(old self)

  at = @orders.find_where(order => order.id == id) else return
  outcome = copy plan.plan(@board, @orders)[at]
  @board.set_accepted(outcome.band else return, true)
  @orders[at].held = outcome.pieces
}

// The order is planned again, and its band stays accepted.
pub fn Project.take_back(edit self, id: Int) {
  claim @board == old @board
  claim @orders
    == if (old @orders).find_where(order => order.id == id) is some(at) {
      (old @orders).with_item_at(at, Order { ..(old @orders)[at], held: [] })
    } else {
      old @orders
    }

  if @orders.find_where(order => order.id == id) is some(at) { @orders[at].held = [] }
}

// A released order's meters come off its rolls, and it joins the record of cut orders.
pub fn Project.mark_cut(edit self, id: Int) {
  at = @orders.find_where(order => order.id == id and order.is_released()) else return
  cut = @orders.remove(at)
  index = @board.bands().find_where(band => cut.is_held_in(band))
    else panic("a released order has a band")

  @board.cut_out(index, cut.held)
  @orders = @orders.map(order => {
    Order { ..order, held: order.held.map(piece => piece.after_cutting(cut.held)) }
  })

  @cut_orders.push(cut)
}
