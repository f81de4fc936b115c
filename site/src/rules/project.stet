// Everything that's saved, and that Undo brings back.
import json { Json }
import extra/sortable/moves { Move }
import ./band { Band }
import ./board { Board }
import ./cutting
import ./name_history { EarlierName }
import ./piece { Piece, are_apart, length_of, lie_within, share_fabric }
import ./plan { Order, Outcome, hold_apart, hold_their_needs }
import ./roll { Roll, all_match, is_named, latest }
import ./sample

// Other files can't write these fields, so only the functions here have to keep the claims.
pub type Project {
  pub readonly board: Board,
  pub readonly orders: List<Order> = [],
  pub readonly cut_orders: List<Order> = [],  // Each has the pieces that it held when it was cut.
  pub readonly earlier_names: List<EarlierName> = [],  // See name_history.stet.
}
  // A released order holds just what it needs, from rolls of one accepted band.
  claim every order in @orders {
    not order.is_released()
      or (order.held.sum(piece => piece.to.units - piece.from.units)
          == order.garments * order.each.units
        and any band in @board.bands() { order.is_held_in(band) })
  }
  // No length of fabric is held twice.
  // allow(slow-guard): A board has at most 1,000 rolls, and orders are typed one at a time.
  claim hold_apart(@orders)

pub Project is Json

// A change was refused, since it would disturb this released order.
pub data InTheWay { order: Order }

pub fn Project.new(board: Board, orders: List<Order> = []) -> Project {
  require orders.all(order => not order.is_released())

  Project { board, orders }
}

pub fn Project.outcomes(self) -> List<Outcome> { plan.plan(@board, @orders) }

// Every order that was released still holds the same meters of the same rolls, under one letter.
spec fn Project.keeps_holds_of(self, before: Project) -> Bool {
  every order in before.orders {
    not order.is_released()
      or (@orders.has(order) and keeps_rolls(order, before.board.bands(), @board.bands()))
  }
}

// No roll that's still on the board, or in the record of cut orders, has lost an earlier name.
spec fn Project.keeps_earlier_names_of(self, before: Project) -> Bool {
  every earlier in before.earlier_names {
    @earlier_names.has(earlier)
      or (@board.find(earlier.roll) is none
        and every order in @cut_orders { not order.holds(earlier.roll) })
  }
}

// The rolls that it holds have the lengths, the readings and the letter that they had.
spec fn keeps_rolls(order: Order, before: [Band], after: [Band]) -> Bool {
  every was in before {
    not order.is_held_in(was) or any band in after {
      band.kept_letter == was.kept_letter and every roll in was.rolls {
        band.rolls.has(roll) or every piece in order.held { piece.roll != roll.name }
      }
    }
  }
}

proof fn stays_held(order: Order, was: Band, before: [Band], after: [Band]) {
  require before.has(was) and order.is_held_in(was) and keeps_rolls(order, before, after)
  claim any band in after { order.is_held_in(band) }
}

fn is_disturbed(order: Order, before: [Band], after: [Band]) -> Bool {
  claim result == not keeps_rolls(order, before, after)

  before.any(was => {
    order.is_held_in(was) and not after.any(band => {
      band.kept_letter == was.kept_letter
        and was.rolls.all(roll => not order.holds(roll.name) or band.rolls.has(roll))
    })
  })
}

// A board that has been changed comes back through here, so that no change can miss a held roll.
pub fn Project.set_board(edit self, board: Board) {
  claim @orders == old @orders and @cut_orders == old @cut_orders and @keeps_holds_of(old self)
  claim if fails { identical(self, old self) } else { @board == board }
  claim @keeps_earlier_names_of(old self)
  claim if fails InTheWay { order } {
    @orders.has(order)
      and order.is_released()
      and not keeps_rolls(order, @board.bands(), board.bands())
  }

  for order in @orders {
    if order.is_released() and is_disturbed(order, @board.bands(), board.bands()) {
      fail InTheWay { order }
    }
  }

  prove every order in @orders {
    every was in @board.bands() {
      if order.is_released() and order.is_held_in(was) {
        any band in board.bands() { order.is_held_in(band) }
      }
    }
  } by {
    if order.is_released() and order.is_held_in(was) {
      stays_held(order, was, @board.bands(), board.bands())
    }
  }

  @board = board
  @earlier_names = @earlier_names.filter(earlier => @knows(earlier.roll))
}

// The roll of this name is on the board, or in the record of cut orders.
fn Project.knows(self, name: Str) -> Bool {
  @board.find(name) is not none or @cut_orders.any(order => order.holds(name))
}

// Gives the roll of this name a length, readings and a name, any of which may be as they were.
pub fn Project.correct(edit self, name: Str, roll: Roll) {
  require @board.find(name) is not none and (roll.name == name or @board.find(roll.name) is none)
  claim if fails { identical(self, old self) }

  // Whatever else changes, every order keeps its meters, and the roll is just as it was given.
  claim fails
    or (follow_rename(@orders, old @orders, name, roll.name)
      and follow_rename(@cut_orders, old @cut_orders, name, roll.name))
  claim fails or @board.has(roll)

  // The name that it gives up is remembered, and so is each that it had before.
  claim fails or roll.name == name or @earlier_names.has(EarlierName { name, roll: roll.name })
  claim fails or every earlier in old @earlier_names {
    earlier.roll != name or @earlier_names.has(EarlierName { ..earlier, roll: roll.name })
  }

  // Every other roll keeps its own.
  claim every earlier in old @earlier_names {
    earlier.roll == name or not (old self).knows(earlier.roll) or @earlier_names.has(earlier)
  }

  // A rename alone is never refused, and changes nothing but that name.
  claim if (old @board).find(name) == Roll { ..roll, name } {
    succeeds and @is_renamed(old self, name, roll.name)
  }

  measured = Roll { ..roll, name }
  if @board.find(name) != measured {
    var board = copy @board
    board.add(measured)
    prove board.find(name) is not none
    prove every earlier in @earlier_names {
      @board.find(earlier.roll) is none or board.find(earlier.roll) is not none
    } by {
      if @board.find(earlier.roll) is some(known) and earlier.roll != name { board.finds(known) }
    }

    @set_board(board)
  }

  if roll.name != name { @rename(name, roll.name) }
}

// An order knows a roll by its name, so its pieces are renamed too.
fn Project.rename(edit self, name: Str, new_name: Str) {
  require @board.find(new_name) is none
  claim @is_renamed(old self, name, new_name)
  claim @earlier_names.has(EarlierName { name, roll: new_name })
  claim every earlier in old @earlier_names {
    @earlier_names.has(
      if earlier.roll == name { EarlierName { ..earlier, roll: new_name } } else { earlier }
    )
  }

  claim every roll: Roll {
    not (old @board).has(Roll { ..roll, name }) or @board.has(Roll { ..roll, name: new_name })
  }

  // No held piece has the new name yet, so none comes to overlap another.
  prove every band in @board.bands() { not is_named(band.rolls, new_name) }
  prove every order in @orders {
    every piece in order.held { piece.roll != new_name }
  }

  spec before = self
  @board.rename(name, new_name)
  @orders = @orders.map(order => Order { ..order, held: piece.renamed(order.held, name, new_name) })
  prove every i, order in @orders {
    every index, band in @board.bands() {
      if before.orders[i].is_held_in(before.board.bands()[index]) { order.is_held_in(band) }
    }
  } by {
    if before.orders[i].is_held_in(before.board.bands()[index]) {
      stays_held_when_renamed(
        order,
        before.orders[i],
        band,
        before.board.bands()[index],
        name,
        new_name,
      )
    }
  }

  prove every i, one in @orders {
    every j, other in @orders {
      every m, a in one.held {
        every n, b in other.held {
          not a.overlaps(b) or before.orders[i].held[m].overlaps(before.orders[j].held[n])
        }
      }
    }
  }

  @cut_orders = @cut_orders.map(order => Order {
    ..order,
    held: name_history.renamed_after_cutting(order.held, name, new_name),
  })

  @earlier_names = name_history.after_rename(@earlier_names, name, new_name)
}

proof fn stays_held_when_renamed(
  order: Order,
  was: Order,
  band: Band,
  old_band: Band,
  name: Str,
  new_name: Str,
) {
  require was.is_held_in(old_band) and band.kept_letter == old_band.kept_letter
  require piece.are_renamed(order.held, was.held, name, new_name)
  require roll.are_renamed(band.rolls, old_band.rolls, name, new_name)
  claim order.is_held_in(band)
}

spec fn Project.is_renamed(self, before: Project, name: Str, new_name: Str) -> Bool {
  @board.is_renamed(before.board, name, new_name)
    and follow_rename(@orders, before.orders, name, new_name)
    and follow_rename(@cut_orders, before.cut_orders, name, new_name)
}

// These are the same orders, with the same meters of the same rolls.
spec fn follow_rename(after: [Order], before: [Order], name: Str, new_name: Str) -> Bool {
  after.size == before.size and every i, was in before {
    after[i] == Order { ..was, held: after[i].held }
      and piece.are_renamed(after[i].held, was.held, name, new_name)
  }
}

// Puts the sample, or an empty board, in the place of everything.
pub fn Project.start_over(edit self, fresh: Project) {
  claim fails == (old @orders).any(order => order.is_released())
  claim if fails { identical(self, old self) } else { self == fresh }

  @refuse_if_any_released()
  self = fresh
}

fn Project.refuse_if_any_released(self) {
  if @orders.first_where(order => order.is_released()) is some(order) { fail InTheWay { order } }
}

// What becomes of the board when rolls are pasted.
pub table Intake | label: Str {
  replace        | "Start a new board with them"
  regroup        | "Add them, and propose bands again"
  pile           | "Add them to the unmatched pile"
}

pub fn Project.take_in(edit self, rolls: [Roll], intake: Intake) {
  claim @board.tolerance() == old @board.tolerance() and @keeps_holds_of(old self)
  claim if fails {
    identical(self, old self) and @orders.any(order => order.is_released())
  }

  claim if intake == :replace { fails == (old @orders).any(order => order.is_released()) }

  // A new board has none of the sample's orders. Every other order stays, in its order.
  claim fails
    or @orders == (old @orders).filter(order => intake != :replace or not sample.orders.has(order))

  claim fails or @cut_orders == if intake == :replace { [] } else { old @cut_orders }
  claim fails
    or if intake == :replace { @earlier_names == [] } else { @keeps_earlier_names_of(old self) }

  // Each pasted roll is on the board, by its last measurement.
  claim fails
    or every at, roll in rolls { is_named(rolls[at + 1..], roll.name) or @board.has(roll) }

  // The others are kept as they were, unless this starts a new board.
  claim fails or every roll: Roll {
    is_named(rolls, roll.name)
      or @board.has(roll) == (intake != :replace and (old @board).has(roll))
  }

  // A band that isn't proposed again stays whole, if it still matches by the new readings.
  claim fails or every band in (old @board).bands() {
    measured = band.rolls.map(roll => latest(roll, rolls))
    is_kept = intake == :pile or (intake == :regroup and band.is_accepted())
    if is_kept and all_match(@board.tolerance(), measured) {
      any kept in @board.bands() {
        kept.rolls == measured and kept.kept_letter == band.kept_letter
      }
    }
  }

  // Even one that loses rolls keeps its letter, and no other roll comes under that.
  claim every band in @board.bands() {
    not band.is_accepted() or any was in (old @board).bands() { band.is_remnant_of(was) }
  }

  tolerance = @board.tolerance()
  if intake == :replace { @refuse_if_any_released() }
  var board = if intake == :replace { Board.empty(tolerance) } else { copy @board }
  board.add_all(rolls)
  if intake != :pile {
    board.regroup(tolerance) catch _ { panic("every band already meets this tolerance") }
  }

  @set_board(board)
  if intake == :replace {
    @orders.retain(order => not sample.orders.has(order))
    @cut_orders.clear()
    @earlier_names.clear()
  }
}

// A new order goes last, under an id that no other has.
pub fn Project.add_order(edit self, order: Order) {
  require not order.is_released()
  claim @earlier_names == old @earlier_names
  claim @board == old @board and @cut_orders == old @cut_orders
  claim @orders.last() is some(added)
    and @orders == old @orders + [Order { ..order, id: added.id }]
    and every other in old @orders { other.id != added.id }

  // It's never taken for one of the sample's, however like one it is.
  claim @orders.last() is some(added) and every other in sample.orders { other.id != added.id }

  // A save that was edited by hand may have the largest id that there is.
  taken = (@orders + sample.orders).map(other => other.id)
  var id = (taken.max() else 0).checked_add(1) else 1
  while taken.has(id) { id += 1 }
  @orders.push(Order { ..order, id })
}

pub fn Project.update_order(edit self, order: Order) {
  require not order.is_released()
  claim @earlier_names == old @earlier_names
  claim @board == old @board and @cut_orders == old @cut_orders and @keeps_holds_of(old self)
  claim fails == (old @orders).any(other => other.id == order.id and other.is_released())
  claim if fails { identical(self, old self) }

  @refuse_if_released(order.id)
  if @orders.find_where(other => other.id == order.id) is some(at) { @orders[at] = order }
}

pub fn Project.remove_order(edit self, id: Int) {
  claim @earlier_names == old @earlier_names
  claim @board == old @board and @cut_orders == old @cut_orders and @keeps_holds_of(old self)
  claim fails == (old @orders).any(order => order.id == id and order.is_released())
  claim if fails { identical(self, old self) }

  @refuse_if_released(id)
  @orders.retain(order => order.id != id)
}

pub fn Project.refuse_if_released(self, id: Int) {
  if @orders.first_where(order => order.id == id and order.is_released()) is some(order) {
    fail InTheWay { order }
  }
}

pub fn Project.move_order(edit self, move: Move<Int>) {
  claim @earlier_names == old @earlier_names
  claim @board == old @board
    and @cut_orders == old @cut_orders
    and is_permutation(@orders, old @orders)

  move.apply(edit @orders, order => order.id)
}

// The order comes to hold what the plan gave it, and its band is accepted. One that has no fabric
// stays planned.
pub fn Project.release(edit self, id: Int) {
  claim @earlier_names == old @earlier_names
  claim @keeps_holds_of(old self) and @cut_orders == old @cut_orders
  claim every roll: Roll { @board.has(roll) == (old @board).has(roll) }
  claim if (old @orders).find_where(order => order.id == id) is some(at) {
    outcome = (old self).outcomes()[at]
    @orders == (old @orders).with_item_at(at, Order { ..outcome.order, held: outcome.pieces })
  } else {
    identical(self, old self)
  }

  at = @orders.find_where(order => order.id == id) else return
  outcome = copy @outcomes()[at]
  @board.set_accepted(outcome.band else return, true)
  @orders[at].held = outcome.pieces
}

// The order is planned again, and its band stays accepted.
pub fn Project.take_back(edit self, id: Int) {
  claim @earlier_names == old @earlier_names
  claim @board == old @board and @cut_orders == old @cut_orders
  claim @orders
    == if (old @orders).find_where(order => order.id == id) is some(at) {
      (old @orders).with_item_at(at, Order { ..(old @orders)[at], held: [] })
    } else {
      old @orders
    }

  if @orders.find_where(order => order.id == id) is some(at) { @orders[at].held = [] }
}

// A released order's meters come off its rolls, and it joins the record of cut orders.
pub fn Project.mark_cut(edit self, id: Int) {
  claim @earlier_names == old @earlier_names
  claim if (old @orders).find_where(order => order.id == id and order.is_released()) is some(at) {
    cut = (old @orders)[at]
    @board.is_left_of(old @board, cut.held)
      and @cut_orders == old @cut_orders + [cut]
      and are_moved_down(@orders, (old @orders).without(at), cut.held)
  } else {
    identical(self, old self)
  }

  at = @orders.find_where(order => order.id == id and order.is_released()) else return
  spec before = @board
  cut = @orders.remove(at)
  @board.cut_out(cut.held)
  spec others = @orders
  @orders = @orders.map(order => Order { ..order, held: cutting.moved_down(order.held, cut.held) })
  proof still_hold(others, @orders, before, @board, cut)
  @cut_orders.push(cut)
}

// These are the same orders, and only their marks have changed.
spec fn are_moved_down(moved: [Order], orders: [Order], cut: [Piece]) -> Bool {
  moved.size == orders.size and every i, order in orders {
    moved[i] == Order { ..order, held: moved[i].held }
      and cutting.are_moved_down(moved[i].held, order.held, cut)
      and length_of(moved[i].held) == length_of(order.held)
  }
}

// Once an order is cut, the others' new marks are on what's left of their rolls, and still apart.
proof fn still_hold(orders: [Order], moved: [Order], before: Board, after: Board, cut: Order) {
  require hold_their_needs(orders, before.bands()) and hold_apart(orders)
  require are_apart(cut.held) and any band in before.bands() { cut.is_held_in(band) }
  require every order in orders { not share_fabric(order.held, cut.held) }
  require are_moved_down(moved, orders, cut.held) and after.is_left_of(before, cut.held)
  claim hold_their_needs(moved, after.bands()) and hold_apart(moved)

  prove every i, one in orders {
    every j, other in orders {
      every m, a in one.held {
        every n, b in other.held {
          a.overlaps(b) or not moved[i].held[m].overlaps(moved[j].held[n])
        }
      }
    }
  } by {
    cutting.stay_apart(one.held, moved[i].held, other.held, moved[j].held, cut.held)
  }

  before.names_differ()
  prove every band in before.bands() {
    every roll in band.rolls { lie_within(cut.held, roll) }
  }

  prove every i, order in orders {
    every was in before.bands() {
      if order.is_released() and order.is_held_in(was) {
        any band in after.bands() { moved[i].is_held_in(band) }
      }
    }
  } by {
    if order.is_released() and order.is_held_in(was) {
      if after.bands().first_where(band => band.is_left_of(was, cut.held)) is some(band) {
        cutting.stay_on(order.held, moved[i].held, was.rolls, band.rolls, cut.held)
        prove moved[i].is_held_in(band)
      } else {
        cutting.stay_on(order.held, moved[i].held, was.rolls, [], cut.held)
        prove moved[i].held[0].is_on([])
      }
    }
  }
}
