import ./fields { read_roll }
import ./helpers { complaints, gray, names, read_afresh, stock_of }
import ./name_history
import ./new_names { read_new_name }
import ./piece { Piece }
import ./plan { Order }
import ./stock { no_stock }

test "a space after a spreadsheet's ' doesn't make a second roll of the same name" {
  expect complaints("a0,50,40,1,2\n' a0,50,40,1,2") == ["2: a0 is already listed above."]
}

test "rolls with no names are numbered, past the names that are taken" {
  expect names(read("50 40 1 2\n60 41 1 2", stock_of([gray("Roll 1", 50)])).rolls)
    == "Roll 2 Roll 3"
  expect names(read(",50,40,1,2", stock_of([gray("ROLL 1", 50)])).rolls) == "Roll 2"
}

test "no text makes the reader panic, or gives two rolls one name" (text: Text) {
  rolls = read_afresh(text).rolls
  expect Set.of(rolls.map(roll => roll.name)).size == rolls.size
}

test "reading stops when the board is full, though a roll that's on it takes no more room" {
  taken = List.filled_by(999, i => gray("r{i}", 50))
  pasted =
    read("r7 1 2 3 4\nfirst 1 2 3 4\nr8 1 2 3 4\nsecond 1 2 3 4\nthird 1 2 3 4", stock_of(taken))
  expect names(pasted.rolls) == "r7 first r8"
  expect pasted.problems
    == [Problem { line: 4, message: "A board holds 1,000 rolls, so reading stopped here." }]
}

// The spellings in one row are the same name, apart from capitals.
table Name | spellings: List<Text> {
  blank    | [""]
  plain    | ["R-1", "r-1"]
  accented | ["Été", "été", "ÉTÉ"]
  numbered | ["roll 1", "Roll 1", "ROLL 1"]
  unlike   | ["R1"]
  longer   | ["Total-7", "total-7"]
  total    | ["Total", "TOTAL", "total"]
  summary  | ["Totals:", "subtotal", "SUM:", "Average", "Mean:"]
}

type Choice = Size where it <= 4
data Drawn { name: Name, spelling: Choice, is_long: Bool, is_light: Bool }

fn Drawn.roll(self) -> Roll {
  name = @name.spellings[@spelling % @name.spellings.size]
  gray(name, if @is_light { 60 } else { 40 }, length: if @is_long { 80 } else { 30 })
}

fn Drawn.is_summary(self) -> Bool { @name is :total | :summary }

// This follows the owner's rules a line at a time.
fn is_left_out(
  line: Drawn,
  above: [Drawn],
  paste: [Drawn],
  board: [Drawn],
  held: [Drawn],
  cut: [Drawn],
) -> Bool {
  if line.is_summary() { return true }
  if line.name == :blank {
    return paste.any(other => other.name != :blank and not other.is_summary())
      or board.any(other => other.is_long == line.is_long and other.is_light == line.is_light)
  }

  if above.any(other => other.roll().name == line.roll().name) { return true }
  was_cut = cut.any(other => other.name == line.name)
  if board.last_where(other => other.roll().name == line.roll().name) is some(known) {
    is_held = held.any(other => other.roll().name == line.roll().name)
    return (is_held and (line.is_long != known.is_long or line.is_light != known.is_light))
      or (was_cut and line.is_long and not known.is_long)
  }

  was_cut or (above + board).any(other => other.name == line.name)
}

fn order_on(rolls: [Text], name: Str = "Coats") -> Order {
  held = rolls.map(roll => Piece { roll, from: 0, to: 1 })
  Order { id: 1, name, garments: 1, each: 1, held }
}

// A board from an earlier release can have a Total on it, or both R-1 and r-1.
test "each line is read or reported, and no fabric is counted twice" (
  saved: List<Drawn>,
  drawn: List<Drawn>,
  has_names: Bool,
  held_count: Choice,
  used: List<Drawn>,
  is_renamed_since: Bool,
) {
  board = saved.filter(line => line.name != :blank)
  held = board[..min(held_count, board.size)]
  cut = used.filter(line => line.name != :blank)
  paste = drawn.filter(line => has_names or line.name == :blank or line.is_summary())
  var kept = List<Drawn>(), reported = List<Int>(), text = ""
  for index, line in paste {
    text += "{line.roll().name},{line.roll().length},{line.roll().color.l},0,0\n"
    if is_left_out(line, kept, paste, board, held, cut) {
      reported.push(index + 1)
    } else {
      kept.push(line)
    }
  }

  // A name that a roll was cut under counts just the same once that roll has another.
  cut_orders = cut.map(line => {
    order = order_on([line.roll().name])
    if not is_renamed_since { return order }
    Order {
      ..order,
      held: name_history.renamed_after_cutting(order.held, line.roll().name, "renamed"),
    }
  })

  pasted = read(text, Stock {
    rolls: board.map(line => line.roll()),
    orders: held.map(line => order_on([line.roll().name])),
    cut_orders,
    earlier_names: [],
  })

  expect pasted.problems.map(problem => problem.line) == reported and pasted.rolls.size == kept.size
  for at, roll in pasted.rolls {
    if kept[at].name == :blank {
      expect roll == Roll { ..kept[at].roll(), name: roll.name }
      expect (board + cut).all(line => not line.roll().name.equals_no_case_ascii(roll.name))
    } else {
      expect roll == kept[at].roll()
    }
  }
}

test "a nameless line is left out beside a roll with a name, even one that's left out itself" {
  nameless = "1: It has no name, though other rolls in this paste do."
  expect complaints(",50,40,1,2\nRoll 1,60,41,1,2") == [nameless]
  expect complaints(",50,40,1,2\nA1,60,41,1,blue") == [nameless, "2: b* “blue” isn't a number."]
  expect complaints("50 40 1 2\nRoll,Length,L*,a*,b*\nA1,60,41,1,2").size == 1
  expect names(read_afresh("Lot 7,,,,\nRoll,Length,L*,a*,b*\n,50,40,1,2").rolls) == "Roll 1"
}

test "a name lets a line in, however many of the others have none" {
  pasted = read("x 50 40 0 0\n50 41 0 0\n50 42 0 0", stock_of([gray("Roll 1", 40)]))
  expect pasted.rolls == [gray("x", 40)] and pasted.problems.size == 2
}

test "totals don't keep out the nameless rolls above them" {
  text = "50 40 0 0\nSum: 50 40 0 0\nMEAN 50 40 0 0"
  expect read_afresh(text).rolls == [gray("Roll 1", 40)]
  expect complaints(text) == [
    "2: “Sum:” sums up other lines, and isn't a roll.",
    "3: “MEAN” sums up other lines, and isn't a roll.",
  ]
}

test "a line that's left out takes no room on the board" {
  board = List.filled_by(999, i => gray("r{i}", 50))
  pasted = read("R7 1 2 3 4\nTotal 1 2 3 4\nlast 1 2 3 4", stock_of(board))
  expect names(pasted.rolls) == "last" and pasted.problems.size == 2
}

test "a line about a roll that's been cut names each order that used it, and any that holds it" {
  pasted = read("a 40 60 0 0\nc 20.01 60 0 0\nC 5 60 0 0", Stock {
    rolls: [gray("c", 60, length: 20)],
    orders: [order_on(["c"], name: "Caps")],
    cut_orders: [order_on(["a", "c", "c"]), order_on(["c"], name: "Ties")],
    earlier_names: [],
  })

  expect pasted.problems.map(problem => problem.message) == [
    "a has been cut for Coats.",
    "c has been cut for Coats and Ties, and has only 20\u{a0}m left. c is held for Caps, so it can't be changed.",
    "C has been cut for Coats and Ties.",
  ]
}

test "a nameless roll isn't given the name of one that's been cut" {
  stock = Stock { ..no_stock, cut_orders: [order_on(["Roll 1", "ROLL 3"])] }
  pasted = read("50 40 1 2\n60 41 1 2", stock)
  expect names(pasted.rolls) == "Roll 2 Roll 4"
}

// Gives the name that's read, or why there's none. Coats was cut from c, and from all of gone.
fn new_name(current: Str, typed: Str) -> Text {
  board = ["b", "c", "R-1", "r-1", "Sum", "'007"].map(name => gray(name, 50))
  stock = Stock { ..stock_of(board), cut_orders: [order_on(["gone", "c"])] }
  read_new_name(typed, current, stock) catch e { e.message }
}

test "a new name is read as in a paste" {
  for (typed, name) in [
    ("\u{a0} B 2\t", "B 2"),
    ("B", "B"),
    ("' 08", "08"),
    ("Total-7", "Total-7"),
  ] {
    expect new_name("b", typed) == name
  }
}

test "a new name can't be blank, a total, or one that a paste would divide" {
  for typed in ["", " \u{a0}\t"] { expect new_name("b", typed) == "The name is missing." }
  for typed in ["Total", "sum:", "MEAN"] {
    expect new_name("b", typed)
      == "A paste would take “{typed}” for a total, so it can't be a name."
  }

  expect new_name("b", "R-204\t30") == "A name can't have a tab in it."
}

test "a new name can't be another roll's in any capitals, even if that roll has all been cut" {
  for typed in ["c", " C"] {
    expect new_name("b", typed) == "Another roll is already called c."
  }

  expect new_name("R-1", "r-1") == "Another roll is already called r-1."
  expect new_name("c", "Gone") == "Another roll called Gone has been cut for Coats."
  expect new_name("c", "C") == "C"
}

test "a roll can keep a name that it couldn't be given" {
  for name in ["Sum", "R-1", "r-1", "'007"] { expect new_name(name, name) == name }
  expect new_name("Sum", " Sum ") == "Sum" and new_name("Sum", "SUM").starts_with("A paste would")
}

test "a number that may only count the lines can add a roll, but can't change one" {
  board = read_afresh("No.,Length,L*,a*,b*\n1,50,40,1,2\n2,60,40.2,1,2").rolls
  expect names(board) == "1 2"
  message = "1 may only count the lines, and would change the roll of that name. If it's that roll, head the column Roll."
  pasted = read("No.,Length,L*,a*,b*\n1,20,70,1,2\n2,60,40.2,1,2\n3,30,70.2,1,2", stock_of(board))
  expect pasted.problems == [Problem { line: 2, message }] and names(pasted.rolls) == "2 3"
  expect read("Item,Length,L*,a*,b*\n1,20,70,1,2", stock_of(board))
    == Pasted { problems: [Problem { line: 2, message }] }
  expect read("Roll,Length,L*,a*,b*\n1,20,70,1,2", stock_of(board))
    == Pasted { rolls: [read_roll("1", "20", "70", "1", "2")] }
}

table Caption | text: Str    | gives_names: Bool {
  roll        | "Roll"       | true
  roll_number | "Roll No."   | true
  roll_hash   | "Roll #"     | true
  roll_tag    | "ROLL TAG"   | true
  piece_nr    | "Piece Nr."  | true
  id          | "ID"         | true
  tag         | "Tag"        | true
  sample      | "Sample no." | true
  no          | "No."        | false
  number      | "Number"     | false
  hash        | "#"          | false
  item        | "Item"       | false
  nr          | "Nr"         | false
  reference   | "Ref roll"   | false
  untitled    | ""           | false
}

type Numeral = Size where it <= 3
data Numbered { caption: Caption, numeral: Numeral, is_longer: Bool, is_lighter: Bool }

// Each line is a sheet of its own, so that one heading's doubt can't pass to the next.
test "a roll on the board is changed only by a line that surely names it" (sheets: List<Numbered>) {
  numerals: List<Text> = ["1", "007", "1A", "3-4"]
  board = numerals.map(name => gray(name, 40, length: 30))
  var text = "", kept = List<Roll>(), reported = List<Int>()
  for index, sheet in sheets {
    roll = gray(
      numerals[sheet.numeral],
      if sheet.is_lighter { 60 } else { 40 },
      length: if sheet.is_longer { 80 } else { 30 },
    )
    text += "{sheet.caption.text},Length,L*,a*,b*\n{roll.name},{roll.length},{roll.color.l},0,0\n"
    may_be_a_count = not sheet.caption.gives_names and roll.name is "1" | "007"
    if kept.any(other => other.name == roll.name) or (may_be_a_count and not board.has(roll)) {
      reported.push(2 * index + 2)
    } else {
      kept.push(roll)
    }
  }

  pasted = read(text, stock_of(board))
  expect pasted.rolls == kept and pasted.problems.map(problem => problem.line) == reported
}

const sums_up: List<Text> = [
  "Total", "Totals", "Subtotal", "Sum", "Average", "Mean", "Avg", "Min", "Max", "Std Dev",
  "Grand Total", "Lot 7 Total", "Grand\u{a0}Total",
]

const only_looks_so: List<Text> = [
  "Total-7", "Total 7", "Nototal", "L7-Total", "Maxi", "Lot Sum", "Std",
]

type Capitals = given | upper | lower
type Colon = without | close | spaced
type LabelPlace = name | first_cell | note
data Label { word: u8, capitals: Capitals, colon: Colon }

fn Label.spelled(self, words: [Text]) -> Text {
  word = words[Int(@word) % words.size]
  cased = match @capitals {
    :given => word
    :upper => word.upper_ascii()
    :lower => word.lower_ascii()
  }

  cased + ["", ":", " :"][Int(@colon)]
}

test "a sheet gives just its rolls' meters, however its summary is worded and wherever it's labeled" (
  label: Label,
  is_summary_word: Bool,
  place: LabelPlace,
  has_names: Bool,
) {
  word = label.spelled(if is_summary_word { sums_up } else { only_looks_so })
  last = match place {
    :name => "L7,{word},100,40,1,2,ok"
    :first_cell => "{word},2,100,40,1,2,ok"
    :note => "L7,R3,100,40,1,2,{word}"
  }

  (one, other) = if has_names { ("R1", "R2") } else { ("", "") }
  pasted =
    read_afresh("Lot,Roll,Length,L*,a*,b*,Note\nL7,{one},50,40,1,2,\nL7,{other},50,40,1,2,\n{last}")
  lengths = pasted.rolls.map(roll => roll.length)
  if is_summary_word and place != :note {
    message = "“{word}” sums up other lines, and isn't a roll."
    expect lengths == [50, 50] and pasted.problems == [Problem { line: 4, message }]
  } else {
    expect lengths == if has_names { [50, 50, 100] } else { [100] }
  }

  expect (new_name("b", word) == word) == not is_summary_word
}
