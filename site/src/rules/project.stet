// Everything that's saved, and that Undo brings back.
import json { Json }
import ./board { Board }
import ./plan { Order }
import ./roll { Roll }

pub data Project { board: Board, orders: List<Order> = [] }
pub Project is Json

// What becomes of the board when rolls are pasted.
pub table Intake | label: Str {
  replace        | "Start a new board with them"
  regroup        | "Add them, and propose bands again"
  pile           | "Add them to the unmatched pile"
}

pub fn Project.take_in(edit self, rolls: [Roll], intake: Intake) {
  tolerance = @board.tolerance()
  if intake == :replace { @board = Board.empty(tolerance) }
  for roll in rolls { @board.add(roll) }
  if intake == :pile { return }
  @board.regroup(tolerance) catch _ { panic("every band already meets this tolerance") }
}

// A new order goes last, under an id that no other has.
pub fn Project.add_order(edit self, order: Order) {
  id = (@orders.map(other => other.id).max() else 0) + 1
  @orders.push(Order { ..order, id })
}

pub fn Project.update_order(edit self, order: Order) {
  if @orders.find_where(other => other.id == order.id) is some(at) { @orders[at] = order }
}
