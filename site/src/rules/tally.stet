// Decides which lines of a paste may count the same fabric twice.
import ./fields { Unreadable, without_capitals }
import ./lines { Line }
import ./name_history { NameHistory }
import ./plan { holders }
import ./report
import ./roll { Roll, is_named }
import ./stock { Stock }

// What's been counted so far: the stock, and the rolls of the lines above.
pub type Tally {
  pub readonly stock: read Stock,
  pub readonly history: read NameHistory,
  has_names: Bool,  // Some roll in this paste has a name.
  on_board: Map<Text, Roll>,
  listed: Set<Text> = Set(),
  spelled_on_board: Spellings,
  spelled_above: Spellings = Map(),
}
  claim every name, _ in @on_board { is_named(@stock.rolls, name) }

// The way that each name is spelled, under that name without its capitals.
type Spellings = Map<Text, Text>

pub fn Tally.new(stock: read Stock, history: read NameHistory, paste: [Line]) -> Tally {
  claim result.stock == stock and result.history == history

  Tally {
    stock,
    history,
    has_names: paste.any(line => line.is_named_roll()),
    on_board: Map.of(stock.rolls, roll => (roll.name, roll)),
    spelled_on_board: Map.of(stock.rolls, roll => (without_capitals(roll.name), roll.name)),
  }
}

pub fn Tally.is_on_board(self, name: Str) -> Bool { @on_board.has(name) }

// A spent name is allowed only for the roll that has it now.
pub spec fn is_allowed(name: Str, board: [Roll], history: NameHistory) -> Bool {
  is_named(board, name) or not history.has(name)
}

// Reads the next line and counts its roll, or fails with the reason to leave it out.
pub fn Tally.count(edit self, line: Line) -> Roll {
  claim @stock == old @stock and @history == old @history
  claim fails or result.name == "" or is_allowed(result.name, @stock.rolls, @history)

  roll = line.roll(@listed)
  doubt = if roll.name == "" {
    @doubt_about_nameless(roll)
  } else if @on_board.get(roll.name) is some(known) {
    @doubt_about_known(roll, known, line.may_be_counted())
  } else if @history.is_spent(roll.name) {
    @history.what_became_of(roll.name, @on_board)
  } else {
    @doubt_about_new_name(roll.name)
  }

  if doubt is some(message) { fail Unreadable { message } }
  @listed.add(roll.name)
  @spelled_above[without_capitals(roll.name)] = roll.name
  roll
}

// Says why a roll that has no name may be fabric that's counted already.
fn Tally.doubt_about_nameless(self, roll: Roll) -> Text? {
  if @has_names {
    return "It has no name, though other rolls in this paste do."
  }

  twin =
    try @stock.rolls.first_where(other => other.length == roll.length and other.color == roll.color)
  "It has the same length and readings as {twin.name}. A name would let it in."
}

// Says why a roll that's on the board can't take this new measurement.
fn Tally.doubt_about_known(self, roll: Roll, known: Roll, may_be_counted: Bool) -> Text? {
  if roll == known { return none }
  var doubts = List<Text>()
  if may_be_counted {
    doubts.push("{roll.name} may only count the lines, and would change the roll of that name.")
    doubts.push("If it's that roll, head the column Roll.")
  }

  users = @history.cut_for(roll.name)
  if roll.length > known.length and not users.is_empty() {
    left = report.meters(known.length)
    doubts.push("{roll.name} has been cut for {report.named(users)}, and has only {left} left.")
  }

  holding = holders(@stock.orders, roll.name)
  if not holding.is_empty() {
    doubts.push("{roll.name} is held for {report.named(holding)}, so it can't be changed.")
  }

  if doubts.is_empty() { none } else { doubts.join(" ") }
}

fn Tally.doubt_about_new_name(self, name: Str) -> Text? {
  plain = without_capitals(name)
  if @spelled_on_board.get(plain) is some(other) {
    return "{name} differs only in capitals from {other}, which is on the board."
  }

  "{name} differs only in capitals from {try @spelled_above.get(plain)}, which is listed above."
}
