import ./helpers { Dyeing, dyed, gray, piled, read_afresh, stock_of, within_one }
import ./new_names { read_new_name }
import ./paste
import ./sample

fn small_board() -> Board {
  var board = piled([gray("a", 60, length: 40), gray("b, left", 59.5), gray("x", 50)])
  board.regroup(within_one)
  board
}

test "the list of bands has every roll, in its place" {
  expect bands(small_board()).lines()[1..] == [
    "A,1,a,40.00,60.00,0.00,0.00",
    `A,2,"b, left",50.00,59.50,0.00,0.00`,
    "Unmatched,,x,50.00,50.00,0.00,0.00",
  ]
}

test "the list of bands can be pasted back in" {
  board = sample.project().board
  expect read_afresh(bands(board)) == paste.Pasted { rolls: board.rolls() }
}

test "a name with a semicolon in it comes back from the list of bands" {
  board = piled([gray("lot 4; end", 50)])
  expect read_afresh(bands(board)) == paste.Pasted { rolls: board.rolls() }
}

const name_parts = ["a", "0", "7", " ", ";", ",", `"`, "'", "=", "-", "é"]
type NamePart = Size where it < name_parts.size

test "any name that can be pasted comes back from the list of bands" (parts: List<NamePart>) {
  name = parts.map(part => name_parts[part]).join("")
  rolls = read_afresh("{name}\t50\t40\t1\t-2").rolls
  expect read_afresh(bands(piled(rolls))) == paste.Pasted { rolls }
}

const typed_parts = [
  "a",
  "0",
  "7",
  " ",
  "\t",
  ";",
  ",",
  `"`,
  "'",
  "=",
  "-",
  ":",
  "sum",
  "X",
  "yd",
  "(",
  ")",
]

type TypedPart = Size where it < typed_parts.size

test "any name that a roll can be given comes back from the list of bands" (
  parts: List<TypedPart>,
) {
  typed = parts.map(part => typed_parts[part]).join("")
  other = gray("x", 50)
  name = read_new_name(typed, "old", stock_of([other, gray("old", 60)])) catch _ { return }
  rolls: List<Roll> = [other, gray(name, 60)]
  expect read_afresh(bands(piled(rolls))) == paste.Pasted { rolls }
}

test "the cutting list has each cut, and each order that can't be cut" {
  board = small_board()
  orders = [
    Order { id: 1, name: "Coats", garments: 10, each: 4.5 },
    Order { id: 2, name: "Tents", garments: 1, each: 91 },
  ]
  rows = csv.rows(cuts(Project(board, orders: orders)), ',')
  expect rows[1..].map(row => row.join("|")) == [
    "Coats|A|a|0.00|40.00|",
    "Coats|A|b, left|0.00|5.00|",
    "Tents|||||The longest band is 1\u{a0}m short",
  ]
}

// Band A has 90 m, and band B has 55 m.
fn two_bands() -> Board {
  var board = piled([
    gray("a", 60, length: 40),
    gray("b", 59.5),
    gray("c", 50, length: 30),
    gray("d", 49.5, length: 25),
  ])
  board.regroup(within_one)
  board
}

test "the list of bands gives each band its own letter, and counts from 1 in each" {
  expect csv.rows(bands(two_bands()), ',').map(row => row[..3].join("|"))
    == ["Band|Position|Roll", "A|1|a", "A|2|b", "B|1|c", "B|2|d"]
}

test "the cutting list starts an order where the last one ended, and names each one's band" {
  orders = [
    Order { id: 1, name: "Coats", garments: 20, each: 3.05 },
    Order { id: 2, name: "Caps", garments: 70, each: 0.5 },
    Order { id: 3, name: "Bags", garments: 1, each: 29 },
    Order { id: 4, name: "Ties", garments: 8, each: 2.25 },
  ]
  expect csv.rows(cuts(Project(two_bands(), orders: orders)), ',').map(row => row.join("|")) == [
    "Order|Band|Roll|From (m)|To (m)|Note",
    "Coats|A|a|0.00|40.00|",
    "Coats|A|b|0.00|21.00|",
    "Caps|B|c|0.00|30.00|",
    "Caps|B|d|0.00|5.00|",
    "Bags|A|b|21.00|50.00|",
    "Ties|B|d|5.00|23.00|",
  ]
}

const unescaping = csv.RecordOptions { unescape_formulas: true }

test "the cutting list's text says just what its lines do" (
  recipes: List<Dyeing>,
  wanted: List<Order>,
) {
  var board = piled(dyed(recipes))
  board.regroup(within_one)
  orders = sample.orders.map(order => Order { ..order, garments: order.garments / 10 })
    + wanted.map(order => Order { ..order, held: [] })
  expect csv.decode<CutLine>(cuts(Project(board, orders: orders)), ',', unescaping)
    == cut_lines(board, orders).flat_map(lines => lines)
}

test "a spreadsheet can't take the cutting list's 007 for roll 7, or its 3-4 for a date" {
  var board = piled([gray("007", 50.2), gray("7", 50.1), gray("3-4", 50)])
  board.regroup(within_one)
  orders = [Order { id: 1, name: "Coats", garments: 50, each: 3 }]
  rows = csv.rows(cuts(Project(board, orders: orders)), ',')
  expect rows[1..].map(row => row[2]) == ["'007", "7", "'3-4"]
}

test "a name that looks like a formula is defused, and reads back as it was" {
  board = piled([gray("=1+1", 50)])
  expect bands(board).contains("'=1+1") and read_afresh(bands(board)).rolls == board.rolls()
}
