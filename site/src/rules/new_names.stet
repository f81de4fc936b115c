// Which names a roll can be given, whether by a person or by a paste that has none for it.
import ./fields { Unreadable, is_summary, read_name, without_capitals }
import ./name_history { NameHistory }
import ./report
import ./roll { Roll }
import ./stock { Stock }
import ./tally { is_allowed }

// Reads what was typed as the name of the roll that's now called `current`. A new name has to be
// one that a paste would take for that roll, and for no other fabric.
pub fn read_new_name(typed: Str, current: Str, stock: Stock) -> Text {
  // A roll can keep the name that it has, and never gets another roll's, in any capitals.
  claim if typed == current { succeeds and result == current }
  claim fails or result == current or every roll in stock.rolls {
    roll.name == current or without_capitals(roll.name) != without_capitals(result)
  }

  name = read_name(typed)
  if typed == current or name == current { return current }
  if name == "" { fail Unreadable { message: "The name is missing." } }
  if name.has('\t') {
    fail Unreadable { message: "A name can't have a tab in it." }
  }

  if is_summary(name) {
    fail Unreadable { message: "A paste would take “{name}” for a total, so it can't be a name." }
  }

  plain = without_capitals(name)
  if stock.rolls.first_where(roll => roll.name != current and without_capitals(roll.name) == plain)
      is some(other) {
    fail Unreadable { message: "Another roll is already called {other.name}." }
  }

  // An earlier name that no cut was made under can be handed on, so those aren't looked at.
  users = NameHistory(stock.cut_orders, []).cut_for(name, except_roll: current)
  if not users.is_empty() {
    fail Unreadable {
      message: "Another roll called {name} has been cut for {report.named(users)}.",
    }
  }

  name
}

// Calls them Roll 1, Roll 2 and so on, past any name that's in use or spent.
pub fn name_the_nameless(edit rolls: List<Roll>, board: [Roll], history: NameHistory) {
  proved require every roll in rolls { roll.name == "" or is_allowed(roll.name, board, history) }
  claim every roll in rolls { is_allowed(roll.name, board, history) }

  in_use = Set.of((board + rolls).map(roll => without_capitals(roll.name)))
  var number = 0
  for edit roll in rolls {
    while roll.name.is_empty() {
      number += 1
      name = "Roll {number}"
      if not in_use.has(without_capitals(name)) and not history.is_spent(name) { roll.name = name }
    }
  }
}
