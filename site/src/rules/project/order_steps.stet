// An order's steps: it's added and edited, released or taken back, and then cut. Each step's first
// claim names the fields that it may change, and so says that it leaves the rest alone.
part of project

// A new order goes last, under an id that no other has.
pub fn Project.add_order(edit self, order: Order) {
  require not order.is_released_or_cut()
  claim identical(self, Project { ..old self, orders: @orders })
  claim @orders.last() is some(added)
    and @orders == old @orders + [Order { ..order, id: added.id }]
    and every other in old @orders { other.id != added.id }

  // It's never taken for one of the sample's, however like one it is.
  claim @orders.last() is some(added) and every other in sample.orders { other.id != added.id }

  // A save that was edited by hand may have the largest id that there is.
  taken = (@orders + sample.orders).map(other => other.id)
  var id = (taken.max() else 0).checked_add(1) else 1
  while taken.has(id) { id += 1 }
  @orders.push(Order { ..order, id })
}

pub fn Project.update_order(edit self, order: Order) {
  require not order.is_released_or_cut()
  claim identical(self, Project { ..old self, orders: @orders })
  claim @keeps_holds_of(old self)
  claim fails == (old @orders).any(other => other.id == order.id and other.is_released_or_cut())
  claim if fails { identical(self, old self) }

  @refuse_if_released(order.id)
  if @orders.find_where(other => other.id == order.id) is some(at) { @orders[at] = order }
}

pub fn Project.remove_order(edit self, id: Int) {
  claim identical(self, Project { ..old self, orders: @orders })
  claim @keeps_holds_of(old self)
  claim fails == (old @orders).any(order => order.id == id and order.is_released_or_cut())
  claim if fails { identical(self, old self) }

  @refuse_if_released(id)
  @orders.retain(order => order.id != id)
}

pub fn Project.refuse_if_released(self, id: Int) {
  if @orders.first_where(order => order.id == id and order.is_released_or_cut()) is some(order) {
    fail InTheWay { order }
  }
}

pub fn Project.move_order(edit self, move: Move<Int>) {
  claim identical(self, Project { ..old self, orders: @orders })
  claim is_permutation(@orders, old @orders)

  move.apply(edit @orders, order => order.id)
}

// The order comes to hold what the plan gave it, and its band is accepted. One that has no fabric
// stays planned.
pub fn Project.release(edit self, id: Int) {
  claim identical(self, Project { ..old self, orders: @orders, board: @board })
  claim @keeps_holds_of(old self)
  claim every roll: Roll { @board.has(roll) == (old @board).has(roll) }
  claim if (old @orders).find_where(order => order.id == id) is some(at) {
    outcome = (old self).outcomes()[at]
    @orders == (old @orders).with_item_at(at, Order { ..outcome.order, held: outcome.pieces })
  } else {
    identical(self, old self)
  }

  at = @orders.find_where(order => order.id == id) else return
  outcome = copy @outcomes()[at]
  @board.set_accepted(outcome.band else return, true)
  @orders[at].held = outcome.pieces
}

// The order is planned again, and its band stays accepted.
pub fn Project.take_back(edit self, id: Int) {
  claim identical(self, Project { ..old self, orders: @orders })
  claim @orders
    == if (old @orders).find_where(order => order.id == id) is some(at) {
      (old @orders).with_item_at(at, Order { ..(old @orders)[at], held: [] })
    } else {
      old @orders
    }

  if @orders.find_where(order => order.id == id) is some(at) { @orders[at].held = [] }
}

// A released order's meters come off its rolls, and it joins the record of cut orders.
pub fn Project.mark_cut(edit self, id: Int) {
  claim identical(self, Project {
    ..old self,
    orders: @orders,
    board: @board,
    cut_orders: @cut_orders,
  })

  claim if (old @orders).find_where(order => order.id == id and order.is_released_or_cut())
      is some(at) {
    cut = (old @orders)[at]
    @board.is_left_of(old @board, cut.held)
      and @cut_orders == old @cut_orders + [cut]
      and are_moved_down(@orders, (old @orders).without(at), cut.held)
  } else {
    identical(self, old self)
  }

  at = @orders.find_where(order => order.id == id and order.is_released_or_cut()) else return
  spec before = @board
  cut = @orders.remove(at)
  @board.cut_out(cut.held)
  spec others = @orders
  @orders = @orders.map(order => Order { ..order, held: cutting.moved_down(order.held, cut.held) })
  proof still_hold_when_cut(others, @orders, before, @board, cut)
  @cut_orders.push(cut)
}

// These are the same orders, and only their marks have changed.
spec fn are_moved_down(moved: [Order], orders: [Order], cut: [Piece]) -> Bool {
  moved.size == orders.size and every i, order in orders {
    moved[i] == Order { ..order, held: moved[i].held }
      and cutting.are_moved_down(moved[i].held, order.held, cut)
      and length_of(moved[i].held) == length_of(order.held)
  }
}
