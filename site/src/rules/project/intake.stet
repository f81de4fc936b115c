// Taking in the rolls of a paste.
part of project

// What becomes of the board when rolls are pasted.
pub table Intake | label: Str {
  replace        | "Start a new board with them"
  regroup        | "Add them, and propose bands again"
  pile           | "Add them to the unmatched pile"
}

pub fn Project.take_in(edit self, rolls: [Roll], intake: Intake) {
  claim @board.tolerance() == old @board.tolerance() and @keeps_holds_of(old self)
  claim if fails {
    identical(self, old self) and @orders.any(order => order.is_released_or_cut())
  }

  claim if intake == :replace {
    fails == (old @orders).any(order => order.is_released_or_cut())
  }

  // A new board has none of the sample's orders. Every other order stays, in its order.
  claim fails
    or @orders == (old @orders).filter(order => intake != :replace or not sample.orders.has(order))

  claim fails or @cut_orders == if intake == :replace { [] } else { old @cut_orders }
  claim fails
    or if intake == :replace { @earlier_names == [] } else { @keeps_earlier_names_of(old self) }

  // Each pasted roll is on the board, by its last measurement.
  claim fails
    or every at, roll in rolls { is_named(rolls[at + 1..], roll.name) or @board.has(roll) }

  // The others are kept as they were, unless this starts a new board.
  claim fails or every roll: Roll {
    is_named(rolls, roll.name)
      or @board.has(roll) == (intake != :replace and (old @board).has(roll))
  }

  // A band that isn't proposed again stays whole, if it still matches by the new readings.
  claim fails or every band in (old @board).bands() {
    measured = band.rolls.map(roll => latest(roll, rolls))
    is_kept = intake == :pile or (intake == :regroup and band.is_accepted())
    if is_kept and all_match(@board.tolerance(), measured) {
      any kept in @board.bands() {
        kept.rolls == measured and kept.kept_letter == band.kept_letter
      }
    }
  }

  // Even one that loses rolls keeps its letter, and no other roll comes under that.
  claim every band in @board.bands() {
    not band.is_accepted() or any was in (old @board).bands() { band.is_remnant_of(was) }
  }

  tolerance = @board.tolerance()
  if intake == :replace { @refuse_if_any_released() }
  var board = if intake == :replace { Board.empty(tolerance) } else { copy @board }
  board.add_all(rolls)
  if intake != :pile {
    board.regroup(tolerance) catch _ { panic("every band already meets this tolerance") }
  }

  @set_board(board)
  if intake == :replace {
    @orders.retain(order => not sample.orders.has(order))
    @cut_orders.clear()
    @earlier_names.clear()
  }
}
