// Everything that's saved, and that Undo brings back.
import json { Json }
import ./board { Board }
import ./plan { Order }
import ./roll { Roll, all_match, is_named, latest }
import ./sample

pub data Project { board: Board, orders: List<Order> = [] }
pub Project is Json

// What becomes of the board when rolls are pasted.
pub table Intake | label: Str {
  replace        | "Start a new board with them"
  regroup        | "Add them, and propose bands again"
  pile           | "Add them to the unmatched pile"
}

pub fn Project.take_in(edit self, rolls: [Roll], intake: Intake) {
  claim @board.tolerance() == old @board.tolerance()

  // A new board has none of the sample's orders. Every other order stays, in its order.
  claim @orders == (old @orders).filter(order => intake != :replace or not sample.orders.has(order))

  // Each pasted roll is on the board, by its last measurement.
  claim every at, roll in rolls { is_named(rolls[at + 1..], roll.name) or @board.has(roll) }

  // The others are kept as they were, unless this starts a new board.
  claim every roll: Roll {
    is_named(rolls, roll.name)
      or @board.has(roll) == (intake != :replace and (old @board).has(roll))
  }

  // A band that isn't proposed again stays whole, if it still matches by the new readings.
  claim every band in (old @board).bands() {
    measured = band.rolls.map(roll => latest(roll, rolls))
    is_kept = intake == :pile or (intake == :regroup and band.is_accepted())
    if is_kept and all_match(@board.tolerance(), measured) {
      any kept in @board.bands() {
        kept.rolls == measured and kept.kept_letter == band.kept_letter
      }
    }
  }

  // Even one that loses rolls keeps its letter, and no other roll comes under that.
  claim every band in @board.bands() {
    not band.is_accepted() or any was in (old @board).bands() { band.is_remnant_of(was) }
  }

  tolerance = @board.tolerance()
  if intake == :replace {
    @board = Board.empty(tolerance)
    @orders.retain(order => not sample.orders.has(order))
  }

  @board.add_all(rolls)
  if intake == :pile { return }
  @board.regroup(tolerance) catch _ { panic("every band already meets this tolerance") }
}

// A new order goes last, under an id that no other has.
pub fn Project.add_order(edit self, order: Order) {
  claim @orders.last() is some(added)
    and @orders == old @orders + [Order { ..order, id: added.id }]
    and every other in old @orders { other.id != added.id }

  // It's never taken for one of the sample's, however like one it is.
  claim @orders.last() is some(added) and every other in sample.orders { other.id != added.id }

  id = ((@orders + sample.orders).map(other => other.id).max() else 0) + 1
  @orders.push(Order { ..order, id })
}

pub fn Project.update_order(edit self, order: Order) {
  if @orders.find_where(other => other.id == order.id) is some(at) { @orders[at] = order }
}
