import ./helpers { gray, piled, within_one }
import ./paste
import ./plan { Order }
import ./sample

fn small_board() -> Board {
  var board = piled([gray("a", 60, length: 40), gray("b, left", 59.5), gray("x", 50)])
  board.regroup(within_one)
  board
}

test "the list of bands has every roll, in its place" {
  expect bands(small_board()).lines()[1..] == [
    "A,1,a,40.00,60.00,0.00,0.00",
    `A,2,"b, left",50.00,59.50,0.00,0.00`,
    "Unmatched,,x,50.00,50.00,0.00,0.00",
  ]
}

test "the list of bands can be pasted back in" {
  board = sample.project().board
  expect paste.read(bands(board), []) == paste.Pasted { rolls: board.rolls() }
}

test "the cutting list has each cut, and each order that can't be cut" {
  board = small_board()
  orders = [
    Order { id: 1, name: "Coats", garments: 10, each: 4.5 },
    Order { id: 2, name: "Tents", garments: 1, each: 91 },
  ]
  rows = csv.rows(cuts(board.bands(), plan.plan(board.bands(), orders)), ',')
  expect rows[1..].map(row => row.join("|")) == [
    "Coats|A|a|0.00|40.00|",
    "Coats|A|b, left|0.00|5.00|",
    "Tents|||||The longest band is 1\u{a0}m short",
  ]
}

test "a name that looks like a formula is defused, and reads back as it was" {
  board = piled([gray("=1+1", 50)])
  expect bands(board).contains("'=1+1") and paste.read(bands(board), []).rolls == board.rolls()
}
