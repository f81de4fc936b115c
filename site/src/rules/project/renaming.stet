// Correcting a roll's name, length and readings.
part of project

// Gives the roll of this name a length, readings and a name, any of which may be as they were.
pub fn Project.correct(edit self, name: Str, roll: Roll) {
  require @board.find(name) is not none and (roll.name == name or @board.find(roll.name) is none)
  claim if fails { identical(self, old self) }

  // Whatever else changes, every order keeps its meters, and the roll is just as it was given.
  claim fails
    or (follow_rename(@orders, old @orders, name, roll.name)
      and follow_rename(@cut_orders, old @cut_orders, name, roll.name))
  claim fails or @board.has(roll)

  // The name that it gives up is remembered, and so is each that it had before.
  claim fails or roll.name == name or @earlier_names.has(EarlierName { name, roll: roll.name })
  claim fails or every earlier in old @earlier_names {
    earlier.roll != name or @earlier_names.has(EarlierName { ..earlier, roll: roll.name })
  }

  // Every other roll keeps its own.
  claim every earlier in old @earlier_names {
    earlier.roll == name or not (old self).knows(earlier.roll) or @earlier_names.has(earlier)
  }

  // A rename alone is never refused, and changes nothing but that name.
  claim if (old @board).find(name) == Roll { ..roll, name } {
    succeeds and @is_renamed(old self, name, roll.name)
  }

  measured = Roll { ..roll, name }
  if @board.find(name) != measured {
    var board = copy @board
    board.add(measured)
    prove board.find(name) is not none
    prove every earlier in @earlier_names {
      @board.find(earlier.roll) is none or board.find(earlier.roll) is not none
    } by {
      if @board.find(earlier.roll) is some(known) and earlier.roll != name { board.finds(known) }
    }

    @set_board(board)
  }

  if roll.name != name { @rename(name, roll.name) }
}

// An order knows a roll by its name, so its pieces are renamed too.
fn Project.rename(edit self, name: Str, new_name: Str) {
  require @board.find(new_name) is none
  claim @is_renamed(old self, name, new_name)
  claim @earlier_names.has(EarlierName { name, roll: new_name })
  claim every earlier in old @earlier_names {
    @earlier_names.has(
      if earlier.roll == name { EarlierName { ..earlier, roll: new_name } } else { earlier }
    )
  }

  claim every roll: Roll {
    not (old @board).has(Roll { ..roll, name }) or @board.has(Roll { ..roll, name: new_name })
  }

  spec before = self
  @board.rename(name, new_name)
  @orders = @orders.map(order => Order { ..order, held: piece.renamed(order.held, name, new_name) })
  proof still_hold_when_renamed(before.orders, @orders, before.board, @board, name, new_name)
  @cut_orders = @cut_orders.map(order => Order {
    ..order,
    held: name_history.renamed_after_cutting(order.held, name, new_name),
  })

  @earlier_names = name_history.after_rename(@earlier_names, name, new_name)
}

spec fn Project.is_renamed(self, before: Project, name: Str, new_name: Str) -> Bool {
  @board.is_renamed(before.board, name, new_name)
    and follow_rename(@orders, before.orders, name, new_name)
    and follow_rename(@cut_orders, before.cut_orders, name, new_name)
}

// These are the same orders, with the same meters of the same rolls.
spec fn follow_rename(after: [Order], before: [Order], name: Str, new_name: Str) -> Bool {
  after.size == before.size and every i, was in before {
    after[i] == Order { ..was, held: after[i].held }
      and piece.are_renamed(after[i].held, was.held, name, new_name)
  }
}
