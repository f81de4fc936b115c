// Which lines are left out, since they may count fabric twice.
import ./fields { read_roll }
import ./helpers { complaints, gray, names, order_on, read_afresh, stock_of }
import ./lines { Problem }
import ./name_history
import ./paste { Pasted, read }
import ./plan { Order }

test "a space after a spreadsheet's ' doesn't make a second roll of the same name" {
  expect complaints("a0,50,40,1,2\n' a0,50,40,1,2") == ["2: a0 is already listed above."]
}

test "a nameless line is left out beside a roll with a name, even one that's left out itself" {
  nameless = "1: It has no name, though other rolls in this paste do."
  expect complaints(",50,40,1,2\nRoll 1,60,41,1,2") == [nameless]
  expect complaints(",50,40,1,2\nA1,60,41,1,blue") == [nameless, "2: b* “blue” isn't a number."]
  expect complaints("50 40 1 2\nRoll,Length,L*,a*,b*\nA1,60,41,1,2").size == 1
  expect names(read_afresh("Lot 7,,,,\nRoll,Length,L*,a*,b*\n,50,40,1,2").rolls) == "Roll 1"
}

test "a name lets a line in, however many of the others have none" {
  pasted = read("x 50 40 0 0\n50 41 0 0\n50 42 0 0", stock_of([gray("Roll 1", 40)]))
  expect pasted.rolls == [gray("x", 40)] and pasted.problems.size == 2
}

test "a line about a roll that's been cut names each order that used it, and any that holds it" {
  pasted = read("a 40 60 0 0\nc 20.01 60 0 0\nC 5 60 0 0", Stock {
    rolls: [gray("c", 60, length: 20)],
    orders: [order_on(["c"], name: "Caps")],
    cut_orders: [order_on(["a", "c", "c"]), order_on(["c"], name: "Ties")],
    earlier_names: [],
  })

  expect pasted.problems.map(problem => problem.message) == [
    "a has been cut for Coats.",
    "c has been cut for Coats and Ties, and has only 20\u{a0}m left. c is held for Caps, so it can't be changed.",
    "C has been cut for Coats and Ties.",
  ]
}

// Numbers that may only count the lines

test "a number that may only count the lines can add a roll, but can't change one" {
  board = read_afresh("No.,Length,L*,a*,b*\n1,50,40,1,2\n2,60,40.2,1,2").rolls
  expect names(board) == "1 2"
  message = "1 may only count the lines, and would change the roll of that name. If it's that roll, head the column Roll."
  pasted = read("No.,Length,L*,a*,b*\n1,20,70,1,2\n2,60,40.2,1,2\n3,30,70.2,1,2", stock_of(board))
  expect pasted.problems == [Problem { line: 2, message }] and names(pasted.rolls) == "2 3"
  expect read("Item,Length,L*,a*,b*\n1,20,70,1,2", stock_of(board))
    == Pasted { problems: [Problem { line: 2, message }] }
  expect read("Roll,Length,L*,a*,b*\n1,20,70,1,2", stock_of(board))
    == Pasted { rolls: [read_roll("1", "20", "70", "1", "2")] }
}

table Caption | text: Str    | gives_names: Bool {
  roll        | "Roll"       | true
  roll_number | "Roll No."   | true
  roll_hash   | "Roll #"     | true
  roll_tag    | "ROLL TAG"   | true
  piece_nr    | "Piece Nr."  | true
  id          | "ID"         | true
  tag         | "Tag"        | true
  sample      | "Sample no." | true
  no          | "No."        | false
  number      | "Number"     | false
  hash        | "#"          | false
  item        | "Item"       | false
  nr          | "Nr"         | false
  reference   | "Ref roll"   | false
  untitled    | ""           | false
}

type Numeral = Size where it <= 3
data Numbered { caption: Caption, numeral: Numeral, is_longer: Bool, is_lighter: Bool }

// Each line is a sheet of its own, so that one heading's doubt can't pass to the next.
test "a roll on the board is changed only by a line that surely names it" (sheets: List<Numbered>) {
  numerals: List<Text> = ["1", "007", "1A", "3-4"]
  board = numerals.map(name => gray(name, 40, length: 30))
  var text = "", kept = List<Roll>(), reported = List<Int>()
  for index, sheet in sheets {
    roll = gray(
      numerals[sheet.numeral],
      if sheet.is_lighter { 60 } else { 40 },
      length: if sheet.is_longer { 80 } else { 30 },
    )
    text += "{sheet.caption.text},Length,L*,a*,b*\n{roll.name},{roll.length},{roll.color.l},0,0\n"
    may_be_a_count = not sheet.caption.gives_names and roll.name is "1" | "007"
    if kept.any(other => other.name == roll.name) or (may_be_a_count and not board.has(roll)) {
      reported.push(2 * index + 2)
    } else {
      kept.push(roll)
    }
  }

  pasted = read(text, stock_of(board))
  expect pasted.rolls == kept and pasted.problems.map(problem => problem.line) == reported
}

// A plain model of the rest

// The spellings in one row are the same name, apart from capitals.
table Name | spellings: List<Text> {
  blank    | [""]
  plain    | ["R-1", "r-1"]
  accented | ["Été", "été", "ÉTÉ"]
  numbered | ["roll 1", "Roll 1", "ROLL 1"]
  unlike   | ["R1"]
  longer   | ["Total-7", "total-7"]
  total    | ["Total", "TOTAL", "total"]
  summary  | ["Totals:", "subtotal", "SUM:", "Average", "Mean:"]
}

type Choice = Size where it <= 4
data Drawn { name: Name, spelling: Choice, is_long: Bool, is_light: Bool }

fn Drawn.roll(self) -> Roll {
  name = @name.spellings[@spelling % @name.spellings.size]
  gray(name, if @is_light { 60 } else { 40 }, length: if @is_long { 80 } else { 30 })
}

fn Drawn.is_summary(self) -> Bool { @name is :total | :summary }

// This follows README.md's rules a line at a time.
fn is_left_out(
  line: Drawn,
  above: [Drawn],
  paste: [Drawn],
  board: [Drawn],
  held: [Drawn],
  cut: [Drawn],
) -> Bool {
  if line.is_summary() { return true }
  if line.name == :blank {
    return paste.any(other => other.name != :blank and not other.is_summary())
      or board.any(other => other.is_long == line.is_long and other.is_light == line.is_light)
  }

  if above.any(other => other.roll().name == line.roll().name) { return true }
  was_cut = cut.any(other => other.name == line.name)
  if board.last_where(other => other.roll().name == line.roll().name) is some(known) {
    is_held = held.any(other => other.roll().name == line.roll().name)
    return (is_held and (line.is_long != known.is_long or line.is_light != known.is_light))
      or (was_cut and line.is_long and not known.is_long)
  }

  was_cut or (above + board).any(other => other.name == line.name)
}

// A board from an earlier release can have a Total on it, or both R-1 and r-1.
test "each line is read or reported, and no fabric is counted twice" (
  saved: List<Drawn>,
  drawn: List<Drawn>,
  has_names: Bool,
  held_count: Choice,
  used: List<Drawn>,
  is_renamed_since: Bool,
) {
  board = saved.filter(line => line.name != :blank)
  held = board[..min(held_count, board.size)]
  cut = used.filter(line => line.name != :blank)
  paste = drawn.filter(line => has_names or line.name == :blank or line.is_summary())
  var kept = List<Drawn>(), reported = List<Int>(), text = ""
  for index, line in paste {
    text += "{line.roll().name},{line.roll().length},{line.roll().color.l},0,0\n"
    if is_left_out(line, kept, paste, board, held, cut) {
      reported.push(index + 1)
    } else {
      kept.push(line)
    }
  }

  // A name that a roll was cut under counts just the same once that roll has another.
  cut_orders = cut.map(line => {
    order = order_on([line.roll().name])
    if not is_renamed_since { return order }
    Order {
      ..order,
      held: name_history.renamed_after_cutting(order.held, line.roll().name, "renamed"),
    }
  })

  pasted = read(text, Stock {
    rolls: board.map(line => line.roll()),
    orders: held.map(line => order_on([line.roll().name])),
    cut_orders,
    earlier_names: [],
  })

  expect pasted.problems.map(problem => problem.line) == reported and pasted.rolls.size == kept.size
  for at, roll in pasted.rolls {
    if kept[at].name == :blank {
      expect roll == Roll { ..kept[at].roll(), name: roll.name }
      expect (board + cut).all(line => not line.roll().name.equals_no_case_ascii(roll.name))
    } else {
      expect roll == kept[at].roll()
    }
  }
}
