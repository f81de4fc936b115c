// Reads rolls from the text that a technician pastes. A line that's in doubt is reported, and never
// guessed at. So is one that may count the same fabric twice.
import ./fields { Unreadable, is_summary, read_name, without_capitals }
import ./lines { Line, Problem }
import ./name_history { EarlierName, NameHistory }
import ./plan { Order, holders }
import ./report
import ./roll { Roll, is_named }

pub data Pasted { rolls: List<Roll> = [], problems: List<Problem> = [] }

// Proposing bands compares every two rolls, and takes a few seconds for this many.
const max_rolls = 1000

// `board` has the rolls that these will join, and the orders and earlier names are that board's. A
// roll that has no name is given one that's free.
pub fn read(
  text: Str,
  board: [Roll],
  orders: [Order] = [],
  cut_orders: [Order] = [],
  earlier_names: [EarlierName] = [],
) -> Pasted {
  // No roll is added under an earlier name, in any capitals.
  claim every roll in result.rolls {
    is_named(board, roll.name) or every earlier in earlier_names {
      without_capitals(earlier.name) != without_capitals(roll.name)
    }
  }

  found = lines.find(text) catch problem { return Pasted { problems: [problem] } }
  history = NameHistory(cut_orders, earlier_names)
  var pasted = read_lines(found, board, orders, history)
  name_the_nameless(edit pasted.rolls, board, history)
  pasted
}

spec fn is_allowed(name: Str, board: [Roll], history: NameHistory) -> Bool {
  is_named(board, name) or not history.is_spent(name)
}

fn read_lines(found: [Line], board: [Roll], orders: [Order], history: NameHistory) -> Pasted {
  claim every roll in result.rolls { roll.name == "" or is_allowed(roll.name, board, history) }

  taken = Map.of(board, roll => (roll.name, roll))
  spelled_on_board = Map.of(board, roll => (without_capitals(roll.name), roll.name))
  var spelled_above = Map<Text, Text>(), listed = Set<Text>()
  has_names = found.any(line => line.is_named_roll())
  var pasted = Pasted {}, room = max_rolls - board.size

  for line in found {
    roll = line.roll(listed) catch e {
      pasted.problems.push(Problem { line: line.number, message: e.message })
      continue
    }

    doubt = if roll.name == "" {
      doubt_about_nameless(roll, has_names, board)
    } else if taken.get(roll.name) is some(known) {
      doubt_about_known(roll, known, line.may_be_counted(), orders, history)
    } else if history.is_spent(roll.name) {
      history.what_became_of(roll.name, taken)
    } else {
      doubt_about_new_name(roll.name, spelled_on_board, spelled_above)
    }

    if doubt is some(message) {
      pasted.problems.push(Problem { line: line.number, message })
      continue
    }

    if not taken.has(roll.name) { room -= 1 }
    if room < 0 {
      message = "A board holds {max_rolls.with_commas()} rolls, so reading stopped here."
      pasted.problems.push(Problem { line: line.number, message })
      break
    }

    spelled_above[without_capitals(roll.name)] = roll.name
    listed.add(roll.name)
    pasted.rolls.push(roll)
  }

  pasted
}

// Says why a roll that has no name may be fabric that's counted already.
fn doubt_about_nameless(roll: Roll, has_names: Bool, board: [Roll]) -> Text? {
  if has_names {
    return "It has no name, though other rolls in this paste do."
  }

  twin = try board.first_where(other => other.length == roll.length and other.color == roll.color)
  "It has the same length and readings as {twin.name}. A name would let it in."
}

// Says why a roll that's on the board can't take this new measurement.
fn doubt_about_known(
  roll: Roll,
  known: Roll,
  may_be_counted: Bool,
  orders: [Order],
  history: NameHistory,
) -> Text? {
  var doubts = List<Text>()
  if roll != known and may_be_counted {
    doubts.push("{roll.name} may only count the lines, and would change the roll of that name.")
    doubts.push("If it's that roll, head the column Roll.")
  }

  users = if roll.length > known.length { history.cut_for(roll.name) } else { [] }
  if not users.is_empty() {
    left = report.meters(known.length)
    doubts.push("{roll.name} has been cut for {report.named(users)}, and has only {left} left.")
  }

  holding = holders(orders, roll.name)
  if roll != known and not holding.is_empty() {
    doubts.push("{roll.name} is held for {report.named(holding)}, so it can't be changed.")
  }

  if doubts.is_empty() { none } else { doubts.join(" ") }
}

// Each map has the way that a name is spelled, under that name without its capitals.
fn doubt_about_new_name(name: Str, on_board: Map<Text, Text>, above: Map<Text, Text>) -> Text? {
  plain = without_capitals(name)
  if on_board.get(plain) is some(other) {
    return "{name} differs only in capitals from {other}, which is on the board."
  }

  "{name} differs only in capitals from {try above.get(plain)}, which is listed above."
}

// Reads what was typed as the name of the roll that's now called `current`. A new name has to be
// one that a paste would take for that roll, and for no other fabric.
pub fn read_new_name(typed: Str, current: Str, board: [Roll], cut_orders: [Order]) -> Text {
  // A roll can keep the name that it has, and never gets another roll's, in any capitals.
  claim if typed == current { succeeds and result == current }
  claim fails or result == current or every roll in board {
    roll.name == current or without_capitals(roll.name) != without_capitals(result)
  }

  name = read_name(typed)
  if typed == current or name == current { return current }
  if name == "" { fail Unreadable { message: "The name is missing." } }
  if name.has('\t') {
    fail Unreadable { message: "A name can't have a tab in it." }
  }

  if is_summary(name) {
    fail Unreadable { message: "A paste would take “{name}” for a total, so it can't be a name." }
  }

  plain = without_capitals(name)
  if board.first_where(roll => roll.name != current and without_capitals(roll.name) == plain)
      is some(other) {
    fail Unreadable { message: "Another roll is already called {other.name}." }
  }

  users = NameHistory(cut_orders, []).cut_for(name, except_roll: current)
  if not users.is_empty() {
    fail Unreadable {
      message: "Another roll called {name} has been cut for {report.named(users)}.",
    }
  }

  name
}

fn name_the_nameless(edit rolls: List<Roll>, board: [Roll], history: NameHistory) {
  proved require every roll in rolls { roll.name == "" or is_allowed(roll.name, board, history) }
  claim every roll in rolls { is_allowed(roll.name, board, history) }

  in_use = Set.of((board + rolls).map(roll => without_capitals(roll.name)))
  var number = 0
  for edit roll in rolls {
    while roll.name.is_empty() {
      number += 1
      name = "Roll {number}"
      if not in_use.has(without_capitals(name)) and not history.is_spent(name) { roll.name = name }
    }
  }
}
